// What several tests expect to be told. It's written out here, and not taken from narration.stet,
// so that a slip in the wording there fails a test.

pub const swap_prompt = "Your swap? (two words, or help)\n"
pub const ending_prompt = "What now? (review, retry, or quit)\n"

// The answers below leave out their last newline, and the prompt that follows it.

pub fn agreed(dishes_each: Int) -> Text {
  "You agree to stop. Served: you {dishes_each}, Gaston {dishes_each}.\n"
    + "It's a draw. You hake shands, and split the tips."
}

pub const declined = "Gaston shakes his head. Play on."

pub const needs_equal_scores = "Gaston shakes his head. A draw needs equal scores. Play on."

pub fn cant_take(taker: Str, giver: Str) -> Text {
  "\"{taker}\" can't take the opening of \"{giver}\": the result isn't in the vocabulary."
}
