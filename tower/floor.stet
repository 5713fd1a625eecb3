// Floors, and the two ways to travel between them.

import ./units { Height }

// Floors are numbered from 0 at the bottom, so a higher number always has a greater height.
pub data Floor { number: Size, height: Height }

pub type Direction = up | down

pub fn Direction.opposite(self) -> Direction {
  if self is :up { :down } else { :up }
}

// How far it is from one height to another in this direction. It's negative if `to` lies behind.
pub fn Direction.distance(self, from: Height, to: Height) -> Int {
  if self is :up { to - from } else { from - to }
}

pub fn Floor.direction_to(self, other: Floor) -> Direction {
  if other.height > @height { :up } else { :down }
}

pub fn Floor.distance_to(self, other: Floor) -> Int { (other.height - @height).abs() }
