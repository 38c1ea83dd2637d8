import ../rules/helpers { strict_river }

test "all spending reaches the coast, and a channel bends in each column on its way" {
  layers =
    Layers(Delta(strict_river("Pay -> Tax 1\nPay -> Bank 9\nBank -> Card 5\nCard -> Shoes 5")))
  names = layers.stops.map(stop => "{stop.site?.title() else "bend"} {stop.column}")
  expect names.join(", ")
    == "Pay 0, Tax 3, bend 1, bend 2, Bank 1, Card 2, Shoes 3, "
      + "Bank lagoon 2, Bank shortfall 0, Card lagoon 3, Card shortfall 1"

  // Of the four lagoons and shortfalls, only Bank's lagoon has anything in it.
  expect layers.links.count(link => not link.is_shown) == 3
}
