.other-prices { max-width: 30rem }
li div { overflow-wrap: anywhere }
