// Turns a little TeX into symbols, so that a name such as M₂(ℤ/4ℤ) can be typed on any keyboard.

const symbols: List<(Text, Text)> = [
  ("N", "ℕ"), ("Z", "ℤ"), ("Q", "ℚ"), ("R", "ℝ"), ("C", "ℂ"), ("H", "ℍ"), ("F", "𝔽"),
  ("times", "×"), ("oplus", "⊕"), ("otimes", "⊗"), ("rtimes", "⋊"), ("sqrt", "√"), ("infty", "∞"),
  ("alpha", "α"), ("epsilon", "ε"), ("zeta", "ζ"), ("pi", "π"), ("omega", "ω"),
]

const plain = "0123456789n"
const lowered = "₀₁₂₃₄₅₆₇₈₉ₙ"
const raised = "⁰¹²³⁴⁵⁶⁷⁸⁹ⁿ"

const letters = ascii_set_where(c => c is 'a'..='z' | 'A'..='Z')
const digits = ascii_set("0123456789")

// Whatever isn't understood is left as it was typed.
pub fn expand(typed: Str) -> Text {
  with_symbols = replace_after(typed, "\\", part => symbol_at_start(part))
  with_subscripts = replace_after(with_symbols, "_", part => script_at_start(part, lowered))
  replace_after(with_subscripts, "^", part => script_at_start(part, raised))
}

// Offers `rewrite` the text that follows each `sign`, and drops the sign if it's taken up.
fn replace_after(text: Str, sign: Str, rewrite: fn(Str) -> Text?) -> Text {
  parts = text.split_text(sign).list()
  parts[0] + parts[1..].map(part => rewrite(part) else "{sign}{part}").join("")
}

fn symbol_at_start(text: Str) -> Text? {
  end = text.skip(0, letters)
  (_, symbol) = try symbols.first_where(((name, _)) => name == text[..end])
  symbol + text[end..]
}

// A script is a whole number, or an n that doesn't begin a word.
fn script_at_start(text: Str, alphabet: Str) -> Text? {
  end = if text[..text.skip(0, letters)] == "n" { 1 } else { text.skip(0, digits) }
  if end == 0 { return none }
  small = alphabet.chars.list()
  text[..end].bytes.filter_map(c => "{small[try plain.find(c)]}").join("") + text[end..]
}

expect expand(`M_2(\Z/4\Z)`) == "M₂(ℤ/4ℤ)"
expect expand(`\Q[t^2, t^13] \times \R^n`) == "ℚ[t², t¹³] × ℝⁿ"
expect expand(`\Zeta, my_name, x^, \`) == `\Zeta, my_name, x^, \`

test "a name that's saved again stays as it is" (typed: Text) {
  expect expand(expand(typed)) == expand(typed)
}
