.proposals { --card-width: 28rem }
