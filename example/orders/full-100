1,coffee
