// reload-or-restart RUNNING PROPOSED --main FILE [--ignore PATTERN]... [--patch]
import cli
import io
import system
import ./advice
import ./patching
import ./snapshot
import ./verdict { Verdict }

// Decides whether an edit can be loaded into a running Python service.
data Options {
  running: cli.File,
  proposed: cli.File,
  main: Text,          // the file that starts the service, as a path inside RUNNING
  ignore: List<Text>,  // leave out files that aren't part of the service, as .gitignore would
  patch: Bool,         // patch functions and constants in place, if that avoids a restart
}

Options is cli.Cli {
  running as "RUNNING", proposed as "PROPOSED", main as "--main FILE", ignore as "--ignore PATTERN"
}

fn run(options: Options) -> Verdict {
  // `--patch` only changes an answer that would have been a restart.
  claim if succeeds {
    last advice.advise returned given
      and (given == result or (options.patch and given is :restart(_)))
  }

  claim if succeeds and options.patch {
    last patching.reconsider returned given and given == result
  }

  claim before io.write_stdout(text) {
    if options.patch {
      last patching.reconsider returned given and text == given.text().bytes
    } else {
      last advice.advise returned given and text == given.text().bytes
    }
  }

  running = snapshot.load(options.running.path(), options.ignore)
  proposed = snapshot.load(options.proposed.path(), options.ignore)
  main_path = options.main.trim_prefix("./")
  var verdict = advice.advise(running, proposed, main_path)
  if options.patch {
    verdict = patching.reconsider(verdict, running, proposed, main_path)
  }

  io.write_stdout(verdict.text())
  verdict
}

fn main() -> u8 {
  // A script that goes by the exit code never takes a restart or a refusal for a reload.
  claim not (advice.advise returned :restart(_)) or result != 0 or run returned :patch(_, _)
  claim if result == 0 {
    cli.read failed _  // `--help` fails.
      or run returned :nothing
      or run returned :reload(_)
      or run returned :patch(_, _)
  }

  claim if run failed _ { result == 2 }
  claim if run returned :restart(_) { result == 1 }
  claim if run returned :nothing or run returned :reload(_) or run returned :patch(_, _) {
    result == 0
  }

  options = cli.read<Options>("reload-or-restart") catch e { return cli.report(e) }
  verdict = run(options) catch e {
    message = match e {
      advice.Refusal(:broken(path, problem)) =>
        "the proposed {path} doesn't compile (line {problem.line}: {problem.message})"
      advice.Refusal(:no_main) =>
        "--main: {options.running.text()} has no Python file {options.main}"
      io.Error(failure) => "{failure}"
    }

    return io.report(2, "reload-or-restart: {system.unquoted_line(message)}")
  }

  if verdict is :restart(_) { 1 } else { 0 }
}
