// What's really true of each ring, from the textbooks, with a letter for each Kind in order. A
// small letter marks an answer that the sample's entries leave unknown.
const truth: List<(Text, Text)> = [
  ("ℤ", "NNYYYYYYYYYYNNNN"),
  ("ℚ", "YYYYYYYYYYYYYNYY"),
  ("ℤ/5ℤ", "YYYYYYYYYYYYYYYY"),
  ("ℤ/4ℤ", "NNNNNNNNNNYYYYYN"),
  ("ℤ/6ℤ", "NNNNNNNNNYYYYYnN"),
  ("ℤ[x]", "NNNNYNNYYYYYNNNN"),
  ("ℤ[√−5]", "NNNNNYNYYYYYNNNN"),
  ("ℤ[(1+√−19)/2]", "NNnYYYYYYYYYNNnN"),
  ("ℚ[[x]]", "NNYYYYYYYYYYNNYN"),
  ("ℚ[t², t³]", "NNNNNNNNYYYYNNnN"),
  ("ℚ[x₁, x₂, …]", "NNNNYNnYYYYNNNnN"),
  ("Algebraic integers", "NNNNnNYYYYYNNNnN"),
  ("ℍ", "NYNNNNNNYYNYYNYY"),
  ("M₂(ℤ/2ℤ)", "NNNNNNNNNNNYYYnY"),
  ("Weyl algebra", "NNNNNNNNYYNYNNnY"),
]

test "all that's deduced about the sample rings is true of them" {
  catalog = sample()
  deduced = catalog.notebook.objects.map((id, object) => {
    letters = Kind.all.map(kind => match catalog.answer(id, kind.id()) {
      some(true) => "Y"
      some(false) => "N"
      none => "?"
    })

    (copy object.name, letters.join(""))
  })

  expect deduced == truth.map(((name, letters)) => (copy name, letters.replace("n", "?")))
}
