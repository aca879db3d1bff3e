.foursome { flex: 1; flex-wrap: nowrap; justify-content: space-between }
