// The two sizes of number that a lane can count in. A vector holds twice as many of the narrow one.
import ./plans { one_cycle }

pub trait Word: Number + Plain {
  const most: Int
  from_int(n: Int) -> Self
  as_int(self) -> Int

  // These have no guard, so the caller has to know that the result fits.
  plus(self, other: Self) -> Self
  minus(self, other: Self) -> Self

  // Moves a phase around its cycle.
  turn(self, fraction: Self) -> Self
}

pub u32 is Word {
  most = Int(u32.max_value())
  inline fn from_int(n: Int) -> u32 { u32(n) }
  inline fn as_int(self) -> Int { self }
  inline fn plus(self, other: u32) -> u32 { self +% other }
  inline fn minus(self, other: u32) -> u32 { self -% other }
  inline fn turn(self, fraction: u32) -> u32 { self +% fraction }
}

pub Int is Word {
  most = Int.max_value()
  inline fn from_int(n: Int) -> Int { n }
  inline fn as_int(self) -> Int { self }
  inline fn plus(self, other: Int) -> Int { self +% other }
  inline fn minus(self, other: Int) -> Int { self -% other }
  inline fn turn(self, fraction: Int) -> Int { (self +% fraction) & (one_cycle - 1) }
}
