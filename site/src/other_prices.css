.other-prices { max-width: 30rem; padding-top: 1rem }
li div { overflow-wrap: anywhere }
