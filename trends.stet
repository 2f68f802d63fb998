// Ranks numeric series against a described shape, such as a slow rise, a plateau and then a sharp
// fall, without needing an example curve.

pub module
