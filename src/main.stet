// The command that drives the library. It reads a show from a JSON file, and prints statements.
import cli
import io
import system
import ./accounts { Accounts }
import ./show { Show }
import ./statements

type CycleNumber = Int where it >= 1

// Prints a show's royalty statements. With no options, it prints everyone's, for every cycle.
data Options {
  file: cli.File,
  cycle: CycleNumber?,  // print only this cycle, counting from 1
  participant: Text?,   // print only this participant's statements
  investors: Bool,      // print only the investors' statements
} where participant is none or not investors, "choose either --participant or --investors"

Options is cli.Cli {
  file as "FILE", cycle as "--cycle N", participant as "--participant NAME"
}

// Each case holds the message for the user.
type Failure = refused_show(Text) | bad_request(Text) | write_failed(Text)

fn read_accounts(file: cli.File) -> Accounts {
  source = io.read(file.path()) catch e { fail Failure.bad_request("{e}") }
  Accounts.of(Show.from_json(source)) catch e { fail Failure.refused_show("{e}") }
}

fn chosen_cycles(accounts: Accounts, options: Options) -> List<Int> {
  count = accounts.cycles.size
  if count == 0 { fail Failure.bad_request("the show has no weeks yet") }
  number = options.cycle else return List.filled_by(count, index => index)
  if number > count {
    fail Failure.bad_request("the last cycle so far is number {count}")
  }

  [number - 1]
}

fn chosen_participants(accounts: Accounts, options: Options) -> List<Int> {
  participants = accounts.agreement.terms.participants
  if options.investors { return [] }
  name = options.participant else return List.filled_by(participants.size, who => who)
  who = participants.find_where(participant => participant.name == name)
    else fail Failure.bad_request("{name} isn't a participant")
  [who]
}

fn run(options: Options) {
  accounts = read_accounts(options.file)
  cycles = chosen_cycles(accounts, options)
  participants = chosen_participants(accounts, options)

  rule = "=".repeat(80) + "\n"
  io.with_stdout(print => {
    for cycle in cycles {
      for who in participants {
        print(rule + statements.for_participant(accounts, cycle, who))
      }

      if options.participant is none { print(rule + statements.for_investors(accounts, cycle)) }
    }
  }) catch e {
    fail Failure.write_failed("the output is incomplete: {e}")
  }
}

fn report(exit_code: u8, message: Str) -> u8 {
  io.report(exit_code, "royalties: {system.unquoted_line(message)}")
}

fn main() -> u8 {
  options = cli.read<Options>("royalties") catch e { return cli.report(e) }
  run(options) catch failure {
    return match failure {
      :refused_show(message) => report(1, message)
      :bad_request(message) => report(2, message)
      :write_failed(message) => report(3, message)
    }
  }

  0
}
