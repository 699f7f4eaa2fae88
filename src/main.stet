// The command line. This is the only module that reads or prints anything.
import cli
import io
import ./lines
import ./problems { Problem }

// Makes lesson glossaries from a word list of backslash-tagged lines.
type Command =
  | check(words: cli.File)  // list what needs the writers' attention

Command is cli.Cli

const exit_failed: u8 = 2

fn describe(file: cli.File, problems: [Problem]) -> List<Text> {
  problems.map(problem => "{file.text()}:{problem.line}: {problem.message}")
}

fn run(command: Command) -> u8 {
  :check(words) = command
  var found = List<Problem>()
  _ = lines.read(io.read(words.path()), has_comments: false, edit found)
  for message in describe(words, found) { io.print_error(message) }

  if found.is_empty() { 0 } else { exit_failed }
}

fn main() -> u8 {
  command = cli.read<Command>("wordkeeper") catch e { return cli.report(e) }
  run(command) catch e { io.report(exit_failed, "wordkeeper: {e}") }
}
