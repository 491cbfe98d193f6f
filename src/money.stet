pub type Money = Decimal(2)

// Each of these has a hundred of its smallest unit.
pub table Currency | code: Str | title: Str {
  usd              | "USD"     | "US dollars"
  cad              | "CAD"     | "Canadian dollars"
  aud              | "AUD"     | "Australian dollars"
  eur              | "EUR"     | "Euros"
  gbp              | "GBP"     | "Pounds sterling"
}
