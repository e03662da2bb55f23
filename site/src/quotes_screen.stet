// A customer's own quotes.
import ./layout { Shell }

view QuotesScreen() at "/" in Shell {
  <title>"My quotes"</title>
  <h1>"My quotes"</h1>
}
