stet 56 sha384:658c0ceddce032c2ec93ad0d6c2df790ca35b82e3f3ce2910de0543e517042ed50e513aa28f6096ac7d51be6bb79e9c1

// The sites that the page may load from or send to. It checks each address against this as it runs (stet doc NEEDS, Pages).
limits site
  may connect to self

  // Every change to a fleet goes through the airways, where it's proved (README.md).
  only site/src/world/airways may use site/src/rules/market.Market.fleet_to_change

  // A seat is only sold to a traveler, whom the market counts.
  only site/src/rules/market may use site/src/rules/plane.Plane.sell_seat

ui site/
