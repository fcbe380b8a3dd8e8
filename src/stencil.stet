// The fixed-point numbers that the solver works in, and the equations that it solves with them.

// A cell holds four quantities that diffuse side by side, one in each lane of a vector.
pub const lanes = 4

// The values that are held fixed run from 0 to `full`.
pub const full = 1 << 20

// A correction can be as large as `full` either way, and an early guess can overshoot that.
pub const max_value = 4 * full

pub type Value = i32 where -max_value <= it <= max_value
pub type Cell = [Value; lanes]

pub const blank: Cell = [0; lanes]

// The answer is always well inside a Value's range, so a guess that saturates only gets nearer to
// it.
pub inline fn saturated(guess: i32) -> Value { guess.clamp(-max_value, max_value) }

// A coefficient of 1 is 1 << coefficient_bits.
pub const coefficient_bits = 20

pub const max_coefficient = 1 << 28

pub type Coefficient = i32 where -max_coefficient <= it <= max_coefficient

// The left side of one cell's equation: a coefficient for each of the 3 by 3 cells around it, by
// rows. A cell that isn't an unknown has only zeros, and so does every coefficient that refers to
// it.
pub type Stencil = [[Coefficient; 3]; 3]

pub const no_equation: Stencil = [[0; 3]; 3]

// How far an equation is from being met, in units of a Coefficient times a Value. It keeps all of
// that product's bits, since an error that's repeated over a wide area grows with that area.
pub const max_unmet = (8 * max_value) << coefficient_bits

pub type Unmet = Int where -max_unmet <= it <= max_unmet
pub type Residual = [Unmet; lanes]

pub const no_residual: Residual = [0; lanes]
