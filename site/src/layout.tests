fn expect_numbers_clear(tracks: [Track], chosen: Track, seat: Int) {
  for track in tracks {
    number = track.hands_after(track.seat_before_number(if track == chosen { seat } else { none }))
    for hand in Hand.all {
      gap = chosen.hand_of(seat, hand).distance_to(number)
      expect gap >= badge_radius + number_radius * track.mark_scale()
    }
  }
}

test "no seat's L or R touches any ring's number, whichever ring is widened" {
  for cast_size in 5..=8 {
    var plans: List<Plan> = [Plan { cast_size }]
    for widened in opening_size..=cast_size { plans.push(Plan { cast_size, widened }) }
    for plan in plans {
      tracks = List.filled_by(cast_size - 2, at => plan.track(opening_size + at))
      for track in tracks {
        for seat in 1..track.size { expect_numbers_clear(tracks, track, seat) }
      }
    }
  }
}
