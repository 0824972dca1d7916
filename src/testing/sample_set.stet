// The files in sample/, for the tests here and the scripts in test/.
pub const sample_plan: [u8] = embed "../../sample/plan.json"
pub const sample_picture: [u8] = embed "../../sample/picture.ppm"
