// What a technician is sent when a build is refused, including what to do about it.
import error
import json { Json }
import server/http { Response }
import ./alignment { Mismatch }
import ./master_curve { Gap, Refusal }
import ./sweep { Celsius, min_points }

// These have the members of every other error, and what was at fault as well.
data TooFewView is Json { error: Text, message: Text, temperatures: List<Celsius> }
data GapsView is Json { error: Text, message: Text, pairs: List<GapView> }

data GapView { colder: Celsius, warmer: Celsius, reason: Mismatch }

// Whether the reply is a refusal whose JSON has just these pairs.
pub spec fn lists_gaps(reply: Response, gaps: [Gap]) -> Bool {
  opaque
  reply.status == 422 and reply.bytes() is some(body) and any view: GapsView {
    json.spells(body, view)
      and view.error == "no_overlap"
      and view.pairs.size == gaps.size
      and every i, gap in gaps {
        view.pairs[i].colder == gap.colder
          and view.pairs[i].warmer == gap.warmer
          and view.pairs[i].reason == gap.reason
      }
  }
}

// Whether the reply is a refusal whose JSON has just these temperatures.
pub spec fn lists_too_few(reply: Response, temperatures: [Celsius]) -> Bool {
  opaque
  reply.status == 422 and reply.bytes() is some(body) and any view: TooFewView {
    json.spells(body, view) and view.error == "too_few_points" and view.temperatures == temperatures
  }
}

pub fn respond(reason: Refusal) -> Response {
  claim match reason {
    :gaps(gaps) => succeeds and lists_gaps(result, gaps)
    :too_few_points(temperatures) => succeeds and lists_too_few(result, temperatures)
    :unknown_reference | :no_loss_modulus => fails
  }

  match reason {
    :unknown_reference => fail error.new(
      422,
      "the reference has to be the temperature of one of this sample's sweeps",
      code: "unknown_reference",
    )
    :no_loss_modulus => fail error.new(
      422,
      "this sample's sweeps have only one modulus, so leave out fit",
      code: "no_loss_modulus",
    )
    :too_few_points(temperatures) => {
      named = temperatures.map(each => "{each.text().without_trailing_zeros()} °C").join(", ")
      message = "A sweep needs at least {min_points} points, and the window leaves fewer at {named}. Widen it."
      http.json(422, json.encode(TooFewView { error: "too_few_points", message, temperatures }))
    }
    :gaps(gaps) => {
      message = gaps.map(advice).join(" ")
      pairs =
        gaps.map(gap => GapView { colder: gap.colder, warmer: gap.warmer, reason: gap.reason })
      http.json(422, json.encode(GapsView { error: "no_overlap", message, pairs }))
    }
  }
}

fn advice(gap: Gap) -> Text {
  (colder, warmer) =
    (gap.colder.text().without_trailing_zeros(), gap.warmer.text().without_trailing_zeros())
  remedy = match gap.reason {
    _ if gap.is_cropped => "Try a wider window first."
    :no_common_modulus | :too_few_shared_points => "Add a sweep between them."
    :flat => "Delete the flat sweep, or measure it over more frequencies."
  }

  "{colder} °C and {warmer} °C can't be joined: {gap.reason.explanation}. {remedy}"
}
