// The rules that each public call claims of its answer, and the proofs that carry them there. Those
// that compare two calls are in proved.stet.
import ./answer { Answer, Method }
import ./calls { Call, Input }
import ./naming { by_method }
import ./response { answer_with_any_powers, checked_samples }
import ./stated { is_confirmed_if_reliable, shows_dissent }
import ./trend

// What every answer that comes from tables has to keep to, with or without powers. One with a named
// method needn't show the stated estimate, but is only reliable if the usual answer is.
pub spec fn keeps_the_rules<T: Input>(
  answer: Answer<T>,
  call: Call<T>,
  powers: [F64],
  method: Method?,
) -> Bool {
  opaque

  call.least_error_is_in(answer)
    and (if checked_samples(call, powers) returns all { trend.is_heeded_by(answer, all) })
    and if powers.is_empty() {
      call.dissent_is_in(answer)
    } else {
      checked_samples(call, powers) returns given
        and (method is not none or is_confirmed_if_reliable(answer, given, powers, call.table_size))
        and shows_dissent(answer, call, given, powers)
    }
}

pub proof fn usual_answer_keeps_the_rules<T: Input>(call: Call<T>, powers: [F64]) {
  claim if checked_samples(call, powers) returns given
      and answer_with_any_powers(call, given, powers) returns answer {
    keeps_the_rules(answer, call, powers, none)
  }

  prove if call.steps.size == 3
      and call.samples() returns all
      and answer_with_any_powers(call, all, powers) returns answer {
    all.size == 3 and answer.finding().allows_for_correction(all[2].value.value)
  }

  prove if checked_samples(call, powers) returns given
      and answer_with_any_powers(call, given, powers) returns answer {
    call.least_error_is_in(answer)
  }
}

pub proof fn naming_keeps_the_rules<T: Input>(
  usual: Answer<T>,
  call: Call<T>,
  powers: [F64],
  method: Method?,
) {
  require usual.is_sound_without_method(), keeps_the_rules(usual, call, powers, none)

  claim if by_method(usual, method) returns named { keeps_the_rules(named, call, powers, method) }

  if call.steps.size == 3 and call.samples() returns all {
    naming.naming_allows_for_correction(usual, method, all[2].value.value)
  }
}
