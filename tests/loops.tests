import headway { Route, Seconds, Stop }

// Each road takes 90 s and each stop 10 s, so a lap takes 400 s. Only north is a control stop.
pub fn square() -> Route {
  Route.new([
    Stop { name: "north", travel: 90, stop_time: 10, hold_limit: 60 },
    Stop { name: "east", travel: 90, stop_time: 10 },
    Stop { name: "south", travel: 90, stop_time: 10 },
    Stop { name: "west", travel: 90, stop_time: 10 },
  ])
}

// Each road takes 100 s, and the stops take no time. Only north is a control stop.
pub fn compass(patience: Seconds? = 60) -> Route {
  stops: List<Stop> = [
    Stop { name: "north", travel: 100, hold_limit: 300 },
    Stop { name: "east", travel: 100 },
    Stop { name: "south", travel: 100 },
    Stop { name: "west", travel: 100 },
  ]

  Route.new(stops, patience)
}
