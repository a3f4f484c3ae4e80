// The notebook of an invented seminar. Its rings and theorems are the textbook ones, and it leaves
// some well-known answers out, so that there's something to do.
import ./catalog { Catalog }
import ./logic { PropertyId, Theorem, TheoremId }
import ./notebook { Entry, Notebook, Object, ObjectId, Property, Question }

table Kind    | label: Str      | meaning: Str {
  field       | "field"         | "Commutative, and every nonzero element has an inverse."
  division    | "division ring" | "Every nonzero element has an inverse."
  euclidean   | "Euclidean"     | "A commutative domain that has division with remainder."
  principal   | "PID"           | "A commutative domain in which every ideal is principal."
  factorial   | "UFD"           | "A commutative domain with unique factorization into irreducibles."
  dedekind    | "Dedekind"      | "A commutative domain in which every nonzero ideal is invertible."
  bezout      | "Bézout"        | "A commutative domain whose finitely generated ideals are principal."
  normal      | "normal"        | "A commutative domain that's integrally closed in its fractions."
  domain      | "domain"        | "A product of two nonzero elements is never zero."
  reduced     | "reduced"       | "Zero is the only nilpotent element."
  commutative | "commutative"   | "ab = ba for all a and b."
  noetherian  | "Noetherian"    | "Every ascending chain of left ideals stops."
  artinian    | "Artinian"      | "Every descending chain of left ideals stops."
  finite      | "finite"        | "Has finitely many elements."
  local       | "local"         | "Has just one maximal left ideal."
  simple      | "simple"        | "Has no two-sided ideals but zero and itself."
}

fn Kind.id(self) -> PropertyId { PropertyId(Int(self) + 1) }

fn implies(premises: [Kind], conclusion: Kind, note: Str = "") -> Theorem {
  Theorem { premises: premises.map(kind => kind.id()), conclusion: conclusion.id(), note }
}

fn yes(kind: Kind, note: Str = "") -> Entry { Entry { fact: logic.has(kind.id()), note } }
fn no(kind: Kind, note: Str = "") -> Entry { Entry { fact: logic.lacks(kind.id()), note } }

fn ring(name: Str, description: Str, entries: List<Entry>) -> Object {
  Object { name, description, entries }
}

fn ask(has: [Kind], lacks: Kind) -> Question {
  Question { has: has.map(kind => kind.id()), lacks: [lacks.id()] }
}

fn theorems() -> List<Theorem> {
  [
    implies([:field], :division),
    implies([:field], :euclidean, "Every remainder is zero."),
    implies([:euclidean], :principal, "An element of least size generates its ideal."),
    implies([:principal], :factorial),
    implies([:principal], :dedekind),
    implies([:principal], :bezout),
    implies([:factorial], :normal, "By the rational root test."),
    implies([:dedekind], :normal),
    implies([:dedekind], :noetherian, "An invertible ideal is finitely generated."),
    implies([:bezout], :normal),
    implies([:normal], :commutative),
    implies([:normal], :domain),
    implies([:domain], :reduced),
    implies([:division], :domain),
    implies([:division], :simple),
    implies([:division], :local),
    implies([:division], :artinian),
    implies([:finite], :artinian),
    implies([:artinian], :noetherian, "Hopkins and Levitzki."),
    implies([:artinian, :domain], :division, "The ideals Ra, Ra², Ra³, … stop descending."),
    implies([:finite, :division], :commutative, "Wedderburn's little theorem."),
    implies([:commutative, :simple], :field),
    implies([:dedekind, :factorial], :principal),
    implies([:bezout, :noetherian], :principal),
    implies([:dedekind, :local], :euclidean, "It's a field or a discrete valuation ring."),
  ]
}

fn rings() -> List<Object> {
  [
    ring("ℤ", "The integers.", [
      yes(:euclidean, "Measure by absolute value."),
      no(:local, "Both (2) and (3) are maximal."),
    ]),
    ring("ℚ", "The rational numbers.", [yes(:field), no(:finite)]),
    ring("ℤ/5ℤ", "The integers modulo 5.", [
      yes(:finite, "It has five elements."),
      yes(:domain, "5 is prime."),
    ]),
    ring("ℤ/4ℤ", "The integers modulo 4.", [
      yes(:finite),
      yes(:commutative),
      yes(:local, "Its only maximal ideal is (2)."),
      no(:reduced, "2² = 0."),
    ]),
    ring("ℤ/6ℤ", "The integers modulo 6.", [
      yes(:finite),
      yes(:commutative),
      yes(:reduced, "6 is squarefree."),
      no(:domain, "2 · 3 = 0."),
    ]),
    ring("ℤ[x]", "Polynomials with integer coefficients.", [
      yes(:factorial, "Gauss's lemma."),
      yes(:noetherian, "Hilbert's basis theorem."),
      no(:principal, "The ideal (2, x) needs two generators."),
      no(:local, "Neither x nor 1 − x is a unit."),
    ]),
    ring("ℤ[√−5]", "The ring of integers of ℚ(√−5).", [
      yes(:dedekind, "So is the ring of integers of any number field."),
      no(:factorial, "6 = 2 · 3 = (1 + √−5)(1 − √−5)."),
    ]),
    ring("ℤ[(1+√−19)/2]", "The ring of integers of ℚ(√−19). Is it Euclidean?", [
      yes(:principal, "From Inés's talk: Minkowski's bound is below 3, and 2 stays prime."),
      no(:field, "2 has no inverse."),
    ]),
    ring("ℚ[[x]]", "Formal power series with rational coefficients.", [
      yes(:principal, "Each nonzero ideal is generated by a power of x."),
      yes(:local, "The series that aren't units make up (x)."),
      no(:field, "x has no inverse."),
    ]),
    ring("ℚ[t², t³]", "The coordinate ring of a cusp.", [
      yes(:commutative),
      yes(:domain, "It's a subring of ℚ[t]."),
      yes(:noetherian, "Hilbert's basis theorem."),
      no(:normal, "t is integral over it, and isn't in it."),
    ]),
    ring("ℚ[x₁, x₂, …]", "Polynomials in infinitely many variables.", [
      yes(:factorial, "Each polynomial has only finitely many variables."),
      no(:noetherian, "The chain (x₁) ⊂ (x₁, x₂) ⊂ … never stops."),
    ]),
    ring("Algebraic integers", "The complex roots of monic polynomials over ℤ.", [
      yes(:bezout, "From Facundo's talk, by the finiteness of class numbers."),
      no(:noetherian, "The chain (2) ⊂ (√2) ⊂ (∜2) ⊂ … never stops."),
    ]),
    ring("ℍ", "Hamilton's quaternions.", [
      yes(:division, "Divide the conjugate by the norm."),
      no(:commutative, "ij = −ji."),
    ]),
    ring("M₂(ℤ/2ℤ)", "The 2 × 2 matrices over the field with two elements.", [
      yes(:finite, "It has sixteen elements."),
      yes(:simple, "So is any matrix ring over a field."),
      no(:reduced, "The matrix e₁₂ has square zero."),
    ]),
    ring("Weyl algebra", "Generated over ℚ by x and ∂, with ∂x − x∂ = 1.", [
      yes(:simple, "Commutators with x and ∂ take any nonzero element to a constant."),
      yes(:domain, "Its associated graded ring is ℚ[x, y]."),
      yes(:noetherian, "Its associated graded ring is ℚ[x, y]."),
      no(:division, "x has no inverse."),
    ]),
  ]
}

pub fn sample() -> Catalog {
  var notebook = Notebook {
    ..Notebook("Thursday ring seminar"),
    properties: Map.of(
      Kind.all,
      kind => (kind.id(), Property { name: kind.label, description: kind.meaning }),
    ),
    last_property: Kind.all.size,
    pinned: [
      ask([:principal], :euclidean),
      ask([:reduced, :local], :domain),
      ask([:bezout, :factorial], :principal),
      ask([:normal, :noetherian], :factorial),
      ask([:finite, :domain], :field),
    ],
  }

  for theorem in theorems() {
    notebook.last_theorem += 1
    notebook.theorems[TheoremId(notebook.last_theorem)] = theorem
  }

  for object in rings() {
    notebook.last_object += 1
    notebook.objects[ObjectId(notebook.last_object)] = object
  }

  Catalog.of(notebook) catch _ { panic("the sample has no flaws or contradictions") }
}
