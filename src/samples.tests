// Inputs that several modules' tests use.

import time { Year }
import ./results { Figures, Profit }
import ./units { GuestScore, Name }

pub fn figures(
  hotel: Name,
  profit: Profit,
  guest_score: GuestScore = 8,
  year: Year = 2024,
  peer_group: Name = "city",
) -> Figures {
  Figures { year, hotel, peer_group, profit, budget: 1000, guest_score }
}
