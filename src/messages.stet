// The words and the exit code for each way that a command can go wrong.
import io
import system
import ./listings { InputError }
import ./network { Refusal }
import ./page_file { Commit, FolderProblem }
import ./page_images { Damage }
import ./releases { RefusedLine }

const refused: u8 = 1
const bad_input: u8 = 2
const store_failed: u8 = 3

pub data LostOutput { cause: io.Error }

// Runs a command, reports any failure, and returns the exit code. `store` is the name that was
// given.
pub fn report_failure(
  store: Str,
  command: fn() fails Refusal | RefusedLine | FolderProblem | InputError | Damage | io.Error | LostOutput,
) -> u8 {
  command() catch e {
    return match e {
      Refusal(refusal) => report(refused, refusal_text(refusal))
      RefusedLine(line) => report(refused, "line {line.number}: {refusal_text(line.reason)}")
      FolderProblem(:store_exists) => report(refused, "{store} already holds a store")
      FolderProblem(:no_store) => report(bad_input, "{store} holds no store")
      FolderProblem(:foreign_journal) => report(
        store_failed,
        "the journal doesn't belong to these pages, "
          + "and removing it ({store}/journal) keeps the pages as they are",
      )
      FolderProblem(:missing_journal) =>
        report(store_failed, "a change is unfinished, and its journal is missing ({store}/journal)")
      InputError(:bad_line(number, expected)) =>
        report(bad_input, "line {number}: expected {expected}")
      InputError(:unreadable(reason)) => report(bad_input, reason)
      Damage(damage) => report(store_failed, "the store is damaged: {damage.detail}")
      io.Error(error) => report(store_failed, "{error}")
      LostOutput(lost) =>
        report(store_failed, "the command was done, but its output was lost: {lost.cause}")
    }
  }

  0
}

fn refusal_text(refusal: Refusal) -> Text {
  match refusal {
    :no_junction(id) => "there is no junction {id}"
    :no_road(from, to) => "there is no road from {from} to {to}"
    :no_route(from, to) => "there is no route from {from} to {to}"
    :too_many_roads(id) => "junction {id} would have more roads than fit on a page"
    :too_many_trips(from, to) => "the road from {from} to {to} can't count so many trips"
    :road_is_loop(id) => "the road from {id} to itself can't be divided"
    :junction_exists(id) => "there is already a junction {id}"
    :road_too_short(from, to, length) => "the road from {from} to {to} only has length {length}"
    :not_along_street(id) => "junction {id} doesn't just lie along a street"
    :road_exists(from, to) => "there is already a road from {from} to {to}"
    :road_too_long(from, to) => "the road from {from} to {to} would be too long"
  }
}

fn report(exit_code: u8, message: Str) -> u8 {
  io.report(exit_code, "roads: {system.unquoted_line(message)}")
}

pub fn warn_if_left_in_journal(commit: Commit) {
  if commit is :left_in_journal(reason) {
    io.print_error("roads: the change is saved, but only in the journal so far: {reason}")
  }
}
