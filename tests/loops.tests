import headway { Route, Stop }

// Each road takes 90 s and each stop 10 s, so a lap takes 400 s. Only north is a control stop.
pub fn square() -> Route {
  Route.new([
    Stop { name: "north", travel: 90, stop_time: 10, hold_limit: 60 },
    Stop { name: "east", travel: 90, stop_time: 10 },
    Stop { name: "south", travel: 90, stop_time: 10 },
    Stop { name: "west", travel: 90, stop_time: 10 },
  ])
}
