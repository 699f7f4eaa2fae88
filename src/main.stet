// The command line. This is the only module that reads the writers' files, or prints.
import cli
import io
import ./dictionary { Dictionary }
import ./editions { Edition }
import ./handouts { Handout }
import ./lessons { Lesson }
import ./outline
import ./plain_text
import ./problems { Problem, Unreadable }
import ./publishing { InTheWay }
import ./setup
import ./word_list

// No file is ever changed, except by publishing.
claim never uses files except [files.read, publishing.publish]

// Makes lesson glossaries from a word list of backslash-tagged lines.
data Options {
  settings: cli.File,  // the file that declares the tags and the order of the letters
  words: cli.File,     // the word list
  command: Command,
}

type Command =
  | check                      // list what needs the writers' attention
  | outline(OutlineOptions)    // print the sorted entries, and how their lines were grouped
  | glossary(GlossaryOptions)  // print each lesson's glossary
  | untaught(Choice)           // list the words in each lesson's examples that aren't taught yet
  | publish(Destination)       // save each lesson's glossary and editions as web pages

data OutlineOptions {
  show_restricted: Bool,  // print the text of restricted fields too
}

data GlossaryOptions {
  lesson: Lesson?,  // only this lesson
  edition: Text?,   // this edition, in place of the full glossary
}

data Choice {
  lesson: Lesson?,  // only this lesson
}

data Destination {
  out: cli.File,  // the folder for the pages
}

Options is cli.Cli {
  settings as "SETTINGS", words as "WORDS", command as "COMMAND"
}

OutlineOptions is cli.Cli
GlossaryOptions is cli.Cli { edition as "--edition NAME" }
Choice is cli.Cli
Destination is cli.Cli { out as "--out FOLDER" }

const exit_flagged: u8 = 1
const exit_failed: u8 = 2

// The run can't go on, and this is what to tell the user.
data Stopped { message: Text }

fn describe(file: cli.File, problems: [Problem]) -> Text {
  problems.map(problem => "{file.text()}:{problem.line}: {problem.message}\n").join("")
}

fn refusal(file: cli.File, problems: [Problem]) -> Stopped {
  Stopped {
    message: "{describe(file, problems)}wordkeeper: nothing was made, since {file.text()} has to be corrected first",
  }
}

fn run(options: Options) -> u8 {
  declared = setup.read(io.read(options.settings.path())) catch Unreadable(e) {
    fail refusal(options.settings, e.problems)
  }

  entries = word_list.read(io.read(options.words.path()), declared) catch Unreadable(e) {
    fail refusal(options.words, e.problems)
  }

  dictionary = Dictionary(declared, entries)
  flags = describe(options.settings, dictionary.settings_flags)
    + describe(options.words, dictionary.word_list_flags)
  carry_out(options.command, dictionary) catch e {
    report_flags(options.command, flags)  // They may be the reason that it stopped.
    fail e
  }

  report_flags(options.command, flags)
  if flags.is_empty() { 0 } else { exit_flagged }
}

fn carry_out(command: Command, dictionary: Dictionary) {
  match command {
    :check => {}
    :outline(wanted) => print(outline.text(dictionary.entries, wanted.show_restricted))
    :glossary(choice) => {
      all = if choice.edition is some(name) {
        handouts.for_edition(dictionary, find_edition(dictionary.editions, name))
      } else {
        handouts.in_full(dictionary)
      }

      print(choose(all, choice.lesson).map(plain_text.glossary_text).join("\n"))
    }
    :untaught(choice) => {
      all = handouts.for_each_lesson(dictionary)
      print(choose(all, choice.lesson).map(plain_text.untaught_text).join(""))
    }
    :publish(destination) => publish(destination.out, dictionary)
  }
}

// For `check`, the flags are the output.
fn report_flags(command: Command, flags: Str) {
  if command is :check {
    print(flags)
  } else if not flags.is_empty() {
    io.print_error(flags.trim_end())
  }
}

fn find_edition(editions: [Edition], name: Str) -> read Edition {
  editions.first_where(edition => edition.name == name)
    else fail Stopped { message: "wordkeeper: the settings declare no edition “{name}”" }
}

fn choose(all: [Handout], wanted: Lesson?) -> [Handout] {
  lesson = wanted else return all
  at = all.find_where(handout => handout.glossary.lesson == lesson)
    else fail Stopped { message: "wordkeeper: lesson {lesson} has nothing to show" }
  all[at..=at]
}

fn publish(out: cli.File, dictionary: Dictionary) {
  published = publishing.publish(out.path(), handouts.to_publish(dictionary)) catch InTheWay(file) {
    fail Stopped {
      message: "wordkeeper: nothing was made, since {out.text()}/{file.name} would be replaced, and wordkeeper didn't make it",
    }
  }

  for page in published.removed {
    is_gone =
      page.edition is some(name) and not dictionary.editions.any(edition => edition.name == name)
    reason = if is_gone {
      "edition is no longer declared"
    } else {
      "lesson now has nothing to show"
    }

    print("Removed {page.name}, as that {reason}.\n")
  }

  print("Saved {published.written.with_noun("page", "pages")} in {out.text()}.\n")
}

fn print(text: Str) { io.with_stdout(add => add(text)) }

fn main() -> u8 {
  options = cli.read<Options>("wordkeeper") catch e { return cli.report(e) }
  run(options) catch e {
    io.print_error(match e {
      Stopped(stopped) => stopped.message
      io.Error(error) => "wordkeeper: {error}"
    })

    exit_failed
  }
}
