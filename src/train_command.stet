// The command `train`, which makes one run, reports it and may save its model.
import error
import io
import ./column_warnings
import ./history { History }
import ./loading { check_workers, has_warned_of_columns, load }
import ./logistic { Example }
import ./model { Model }
import ./options { Train }
import ./real_clock
import ./report
import ./shut_out
import ./simulated_clock

pub fn run(table: Path, options: Train) {
  // The model is made of the run's final weights, and the names in the table that it trained on.
  claim before Model.new(named, weights) {
    (last load returned loaded and identical(loaded, named))
      and last record(examples, _) returned recorded
      and identical(examples, named.examples)
      and recorded.ledger.passes.last() is some(pass)
      and identical(weights, pass.parameters.weights)
  }

  // The table is scaled exactly when that was asked for.
  claim before load(_, _, is_scaled) { is_scaled == options.scale }

  // Its doubtful columns are warned of once, before the run.
  claim before record(_, _) { has_warned_of_columns() }
  claim column_warnings.warn.calls.size <= 1

  // The report is of that run and that model.
  claim before report.render(reported, shown) {
    (last record returned recorded and identical(reported, recorded))
      and last Model.new returned made
      and identical(shown, made)
  }

  // The model that's saved is the one that's reported, and it's never saved over the table.
  claim before io.save(path, saved, _) {
    io.is_same_file(path, table) returned false
      and last report.render(_, shown) returned _
      and last Model.encode(written) returned text
      and identical(written, shown)
      and saved == text.bytes
  }

  // Nothing hides a failed save. `with_stdout` would, since it ends the program at a closed pipe.
  claim every io.save failed problem { fails io.Error(reported) and reported == problem }
  claim before io.with_stdout(_) { io.save never failed }

  // Shut-out workers are warned of once, before anything that could end the program.
  claim before io.save(_, _, _) { has_warned_of_shut_out() }
  claim before io.with_stdout(_) { has_warned_of_shut_out() }
  claim before io.write_stdout(_) { has_warned_of_shut_out() }
  claim if succeeds { has_warned_of_shut_out() }
  claim shut_out.warn.calls.size <= 1

  claim never uses files except [files.read, io.save]

  out = options.out?.path()
  if out is some(path) and io.is_same_file(path, table) {
    fail error.other("--out would overwrite the table")
  }

  loaded = load(table, options.label, options.scale)
  check_workers(options.workers, loaded)
  column_warnings.warn(loaded)

  recorded = record(loaded.examples, options)
  trained = Model(loaded, recorded.final_parameters().weights)
  text = report.render(recorded, trained)

  // This comes first, since a failed save or a closed pipe ends the run.
  shut_out.warn(recorded)

  // A real run can't be repeated exactly, so neither a closed pipe nor a failed save may lose the
  // weights.
  if out is some(path) {
    io.save(path, trained.encode()) catch e {
      io.write_stdout(text) catch lost {
        if lost.reason is not :closed { Log.line("stale: {lost}") }
      }

      fail e
    }
  }

  io.with_stdout(add => add(text))
}

// Any workers that the recorded run shut out have been warned of, once.
spec fn has_warned_of_shut_out() -> Bool {
  shut_out.warn.calls.size == 1
    and last record returned recorded
    and last shut_out.warn(warned) returned _
    and identical(warned, recorded)
}

fn record(examples: [Example], options: Train) -> History {
  // It's the history of a run on these examples, by the clock that was asked for.
  claim if succeeds {
    if options.simulate {
      last simulated_clock.record(used, _) returned made
        and identical(used, examples)
        and identical(result, made)
    } else {
      last real_clock.record(used, _) returned made
        and identical(used, examples)
        and identical(result, made)
    }
  }

  claim if options.simulate { real_clock.record never called }

  if options.simulate {
    simulated_clock.record(examples, options.plan())
  } else {
    real_clock.record(examples, options.plan())
  }
}
