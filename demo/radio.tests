test "a poor link loses its share, delays the rest, and keeps each shuttle's reports in order" {
  var radio = Radio.new(1, Reception { loss: 0.2, max_delay: 20 }), heard = List<Report>()
  for now in 0..1020 {
    if now < 1000 {
      radio.send(Report { shuttle: "{now % 2}", stop: 0, at: now, event: :ready })
    }

    while radio.receive(now) is some(report) {
      expect report.at <= now <= report.at + 20
      heard.push(report)
    }
  }

  expect 750 < heard.size < 850
  expect not heard.map(report => report.at).is_sorted()
  for shuttle in ["0", "1"] {
    expect heard.filter(report => report.shuttle == shuttle).map(report => report.at).is_sorted()
  }
}
