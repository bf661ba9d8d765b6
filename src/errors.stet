// Tells the weaver why a run failed. Each function prints one line, and returns the exit code.
import cli
import io
import system
import ./command_line { Mistake }
import ./mapping { Mapping }

// Why a phrase can't be woven.
pub type Refusal = no_letters | rejected(named: Mapping?, advice: Text)

pub fn report_mistake(mistake: Mistake) -> u8 {
  match mistake {
    :out_of_range(option, range) => report_usage("{option} must be {range.least} to {range.most}")
    :unknown_mapping => {
      names = system.unquoted_line(mapping.all.map(each => "\"{each}\"").join(", "))
      report_usage("--mapping must be one of {names}")
    }
    :unreadable_phrase => report_usage("PHRASE: isn't UTF-8")
    :other(error) => cli.report(error)
  }
}

pub fn report_refusal(refusal: Refusal) -> u8 {
  match refusal {
    :no_letters => report(2, "the phrase has no letters or digits")
    :rejected(named, advice) => {
      subject = named?.name() else "every mapping"
      report(1, "{subject} was rejected. {advice}.")
    }
  }
}

pub fn report_lost_output(error: io.Error) -> u8 { report(3, "{error}") }

fn report_usage(message: LogLine) -> u8 { cli.report(cli.invalid("coverlet", message)) }

fn report(exit_code: u8, message: Str) -> u8 {
  io.report(exit_code, "coverlet: {system.unquoted_line(message)}")
}
