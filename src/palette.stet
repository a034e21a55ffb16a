// They walk at dawn, so the street is dim and blue, and the bright colors are left to the sounds.
import ./picture { Color }

pub const ink: Color = 0x1d2248
pub const paper: Color = 0xf7ece1
pub const lamplight: Color = 0xf8d3bd
pub const pavement: Color = 0x414f86
pub const paving_pattern: Color = 0x4a5a93
pub const road: Color = 0x2b3365
pub const water: Color = 0x27577f
pub const leaves: Color = 0x2f6f76
pub const blossom: Color = 0xdcaec6
pub const dusty_red: Color = 0xc4566a

pub const coral: Color = 0xff6b57
pub const rose: Color = 0xff9fb2
pub const magenta: Color = 0xff3d94
pub const orange: Color = 0xff8030  // With more green, its edge on a mint shape would be yellow.
pub const red: Color = 0xf5304a
pub const violet: Color = 0xb57bff
pub const blue: Color = 0x4d9bff
pub const cyan: Color = 0x39e6f5
pub const mint: Color = 0x52f2a4
pub const white: Color = 0xffffff

// Only the whistle may use this.
pub const yellow: Color = 0xffe81f
