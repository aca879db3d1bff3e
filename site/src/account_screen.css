.password { max-width: 26rem }
