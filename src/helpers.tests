// Helpers for tests that make up their kernels. They share no code with the analyzer.
import random { Rng }

pub fn pick<T: Copy>(edit rng: Rng, choices: [T]) -> T { choices[rng.below(choices.size)] }

// Puts the body in loops such as "i in 0..9", the outermost first.
pub fn in_loops(loops: [Text], body: Str) -> Text {
  "{loops.map(range => "for {range} \{").join(" ")} {body} {"}".repeat(loops.size)}"
}

// Eight numbers for a test to take as a parameter. Each is shifted down by its own amount, so that
// every size up to 64 bits comes up.
pub data NumbersOfAnySize { numbers: [Int; 8], shifts: [u8; 8] }

pub fn NumbersOfAnySize.values(self) -> List<Int> {
  List.filled_by(8, index => @numbers[index] >> (@shifts[index] % 64))
}
