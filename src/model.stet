// A candidate circuit, such as Rb-p(R1,CPE1)-W. A dash joins parts in series, and p(…) in parallel.
import scan
import ./complex { Complex }
import ./elements { Kind, Response, Value, size_at }

// `first` is the position of its first parameter among the model's.
pub data Element { name: Text, kind: Kind, first: Size }

type Circuit = element(Element) | series(List<Circuit>) | parallel(List<Circuit>)

// Elements and their parameters are in the order that they're written.
pub type Model {
  pub readonly name: Text,
  pub readonly elements: List<Element>,
  pub readonly bulk: Size,  // The position of Rb's level among the parameters.
  circuit: Circuit,
}
  claim is_well_formed(@elements)
  claim any element in @elements { element.name == "Rb" and element.first == @bulk }

// No two elements share a name or a parameter, and Rb is a resistor.
spec fn is_well_formed(elements: [Element]) -> Bool {
  every i, element in elements {
    element.first == elements[..i].sum(earlier => earlier.kind.parameter_count)
      and (element.name != "Rb" or element.kind == :resistor)
      and every j in 0..i { elements[j].name != element.name }
  }
}

// The name of the electrolyte's own resistance.
const bulk_name = "Rb"

const letters = ascii_set_where(c => c is 'a'..='z' | 'A'..='Z')
const digits = ascii_set("0123456789")

fn count_parameters(elements: [Element]) -> Size {
  elements.sum(element => element.kind.parameter_count)
}

fn parse_element(edit input: scan.Scanner, edit seen: List<Element>) -> Element {
  proved require is_well_formed(seen)
  claim is_well_formed(seen)

  _ = input.skip_to_token()
  start = input.offset()
  symbol = input.eat_while(letters)
  input.skip_while(digits)
  name = input.text_since(start)

  kind = Kind.all.first_where(kind => kind.symbol == if name == bulk_name { "R" } else { symbol })
    else fail input.error_at(start, "expected Rb, R, C, CPE, W, Ws, Wo or p(")
  if seen.any(element => element.name == name) {
    fail input.error_at(start, "{name} appears twice, so give each its own number")
  }

  element = Element { name, kind, first: count_parameters(seen) }
  seen.push(element)
  element
}

fn parse_series(edit input: scan.Scanner, edit seen: List<Element>) -> Circuit {
  proved require is_well_formed(seen)
  claim is_well_formed(seen)

  var parts = List<Circuit>()
  loop {
    if input.eat_keyword("p", letters) {
      parts.push(parse_branches(edit input, edit seen))
    } else {
      parts.push(:element(parse_element(edit input, edit seen)))
    }

    if not input.eat_token("-") { return :series(parts) }
  }
}

fn parse_branches(edit input: scan.Scanner, edit seen: List<Element>) -> Circuit {
  proved require is_well_formed(seen)
  claim is_well_formed(seen)

  input.expect_token("(")
  var branches: List<Circuit> = [parse_series(edit input, edit seen)]
  input.expect_token(",")
  loop {
    branches.push(parse_series(edit input, edit seen))
    if not input.eat_token(",") { break }
  }

  input.expect_token(")")
  :parallel(branches)
}

pub fn Model.parse(text: Str) -> Model {
  var input = scan.new(text), elements = List<Element>()
  circuit = parse_series(edit input, edit elements)
  input.expect_end()

  bulk = elements.first_where(element => element.name == bulk_name)?.first
    else fail input.error_at(0, "name the electrolyte's resistance {bulk_name}")
  Model { name: text.words().list().join(""), elements, bulk, circuit }
}

pub fn Model.parameter_count(self) -> Size { count_parameters(@elements) }

fn Element.own(self, parameters: [F64]) -> [F64] {
  parameters[@first..@first + @kind.parameter_count]
}

pub fn Model.values(self, parameters: [F64], w0: F64) -> List<Value> {
  claim shows_bulk(result, size_at(parameters[@bulk]))

  @elements.flat_map(element => element.kind.values(element.name, element.own(parameters), w0))
}

// Says that the values include Rb, as this many ohms and as nothing else.
pub spec fn shows_bulk(values: [Value], ohms: F64) -> Bool {
  values.any(value => value.name == "Rb")
    and values.all(value => value.name != "Rb" or (value.amount == ohms and value.unit == "ohm"))
}

// `ratios` are the frequencies, as w/w0.
pub fn Model.response(self, parameters: [F64], ratios: [F64]) -> Response {
  require parameters.size == @parameter_count()

  @circuit.response(parameters, ratios)
}

fn Circuit.response(self, parameters: [F64], ratios: [F64]) -> Response {
  match self {
    :element(element) => element.kind.response(element.own(parameters), ratios)
    :series(parts) => sum(parts.map(part => part.response(parameters, ratios)), ratios.size)
    :parallel(branches) => {
      admittances = branches.map(branch => invert(branch.response(parameters, ratios)))
      invert(sum(admittances, ratios.size))
    }
  }
}

fn sum(take terms: List<Response>, size: Size) -> Response {
  var total = Response { ohms: List.filled(size, Complex { re: 0, im: 0 }), slopes: [] }
  for term in take terms {
    for i, ohms in term.ohms { total.ohms[i] += ohms }
    total.slopes.append(term.slopes)
  }

  total
}

// Turns an impedance into an admittance, or back. The derivative of 1/z is -z'/z^2.
fn invert(take response: Response) -> Response {
  var inverse = take response
  for edit z in inverse.ohms { z = z.reciprocal() }
  for edit slopes in inverse.slopes {
    for i, z in inverse.ohms { slopes[i] = -slopes[i] * z * z }
  }

  inverse
}
