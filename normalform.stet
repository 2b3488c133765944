// Splits a wide record into smaller ones in third normal form, given which fields determine others.

pub module

must not panic
must terminate

part decomposition
part disputes
part own_split
part sifting
part tables
part violations

// The terms that the claims use, in the user's own field names. None of this is built.
part terms/decomposition
part terms/dependencies
part terms/disputes
part terms/names
part terms/own_split
part terms/sifting
part terms/tables
part terms/violations

// These carry what core/ proves about positions over to those terms.
part proofs/disputes
part proofs/keys
part proofs/lost
part proofs/minimal
part proofs/names
part proofs/sifting
part proofs/sound

import ./core/chase { chase, zero_row_is_lossless }
import ./core/contests {
  Contest, are_contests, are_voters, clash, count_votes, cover_clashes, divide_group, find_contests,
  find_voters, shared_values,
}
import ./core/corrections { differing_fields, draft_differs, with_corrections }
import ./core/cover { grouped, minimal_cover }
import ./core/drafts {
  compatible_rows_speak_as_one, correction_of, is_kept_when_correcting,
  rows_kept_when_correcting_agree, same_rows_have_same_corrections, speak_as_one,
}
import ./core/fates { fate, have_same_rows, same_rows_have_same_fates, trusted_row_is_kept }
import ./core/invention { inventions }
import ./core/join { join }
import ./core/lossless { is_lossless, is_pieced_from }
import ./core/meaning {
  all_fit, allows, are_below, are_minimal, are_within, fewer_rules_are_minimal, fits, follows,
  has_all, has_no_repeats, implies, is_ascending, is_needed, is_reduced, is_split, is_subset,
  max_items, needs_all,
}
import ./core/outcomes { Outcome, are_outcomes, drafted, without_corrections }
import ./core/preservation {
  are_unmet, follows_in_parts, is_closed_in, is_rest_of, keeps_most, kept_rules, unmet,
}
import ./core/rows {
  agree, all_differ, are_compatible, are_row_numbers, conflicts, contradict, find_unused, has_piece,
  have_size, is_piece, is_projection, obey, project, projection, rows_at,
}
import ./core/rules { Rule, all_positions, closure, determined_fields, key_of }
import ./core/rulings { Ruling, find_rulings }
import ./core/synthesis { synthesize }
import ./core/third_form { is_in_a_key, is_key, is_third_normal_form, needs_a_key }

// Says that two rows with the same values in `from` have the same values in `to`. If `from` is
// empty, then all rows do.
pub data Dependency { from: List<Text>, to: List<Text> }

pub fn Dependency.new(take from: List<Text>, take to: List<Text>) -> Dependency {
  Dependency { from, to }
}

Dependency is Shown {
  fn text(self) -> Text { "{listed(@from)} -> {listed(@to)}" }
}

fn listed(names: [Text]) -> Text {
  if names.is_empty() { "()" } else { names.join(", ") }
}

// A mistake in a list of field names.
pub type FieldError = no_fields | repeated(Text) | unknown(Text) | left_out(Text)

FieldError is Shown {
  fn text(self) -> Text {
    match self {
      :no_fields => "the record has no fields"
      :repeated(name) => "the field '{name}' is listed twice"
      :unknown(name) => "the record has no field '{name}'"
      :left_out(name) => "the field '{name}' isn't in any of the record types"
    }
  }
}

// A wide record's fields, and the dependencies that were declared between them.
pub type Schema {
  pub readonly fields: List<Text>,
  pub readonly dependencies: List<Dependency>,
  rules: List<Rule>,
}
  claim @fields.size > 0 and are_distinct(@fields)
  claim are_within(@rules, @fields.size) and are_named(@fields, @rules, @dependencies)

pub fn Schema.new(fields: [Text], dependencies: [Dependency]) -> Schema fails FieldError {
  claim never panics
  claim if succeeds {
    result.fields == fields and result.dependencies == dependencies
  }

  claim succeeds
    == (fields.size > 0 and are_distinct(fields) and every each in dependencies {
      are_among(each.from, fields) and are_among(each.to, fields)
    })

  claim if fails FieldError(problem) { problem.is_true_of_schema(fields, dependencies) }

  if fields.is_empty() { fail :no_fields }
  refuse_repeats(fields)
  Schema { fields, dependencies, rules: rules_of(fields, dependencies) }
}

// Returns all the fields that these ones determine, including themselves.
pub fn Schema.determined_by(self, names: [Text]) -> List<Text> fails FieldError {
  claim never panics
  claim succeeds == are_among(names, @fields)
  claim if fails FieldError(problem) { problem.is_unknown_in(names, @fields) }
  claim if succeeds {
    are_distinct(result)
      and are_among(result, @fields)
      and every name in @fields { result.has(name) == entail(@dependencies, names, [name]) }
  }

  start = positions(@fields, names)
  determined = determined_fields(@fields.size, @rules, start)
  prove every place, name in @fields {
    determined.has(place) == entail(@dependencies, names, [name])
  } by {
    same_fields_follow(self, start, names, [place], [name])
  }

  @names(determined)
}

// Returns dependencies that say just what the declared ones do, with no field to spare on either
// side. No two of them have the same `from`.
pub fn Schema.minimal_dependencies(self) -> List<Dependency> {
  claim never panics
  claim every agreed: List<Text> { permit(result, agreed) == permit(@dependencies, agreed) }
  claim every each in result {
    each.to.size > 0 and are_distinct(each.from) and are_distinct(each.to)
  }

  claim @has_none_to_spare(result)
  claim every j, later in result {
    every earlier in result[..j] {
      not (are_among(earlier.from, later.from) and are_among(later.from, earlier.from))
    }
  }

  singles = minimal_cover(@fields.size, @rules)
  cover = grouped(singles)
  minimal = @named(cover)
  proof nothing_is_spare(self, singles, cover, minimal)
  proof left_sides_differ(self, cover, minimal)
  prove every agreed: List<Text> { permit(minimal, agreed) == permit(@dependencies, agreed) } by {
    named_rules_agree(@fields, cover, minimal, agreed)
  }

  minimal
}

// Returns fields that together determine all the others, with none to spare. Where there's a
// choice, it does without the fields that were listed last.
pub fn Schema.key(self) -> List<Text> {
  claim never panics
  claim @is_key_of(result, @fields) and are_distinct(result)

  @key_names(all_positions(@fields.size), proof_only(@fields))
}

fn Schema.key_names(self, part: [Size], names: ProofOnly<List<Text>>) -> List<Text> {
  proved require is_named(@fields, part, names) and has_no_repeats(part)
  claim @is_key_of(result, names) and are_distinct(result)

  key = key_of(@fields.size, @rules, part)
  found = @names(key)
  proof same_fields_are_a_key(self, key, found, part, names)
  found
}

fn Schema.names(self, fields: [Size]) -> List<Text> {
  proved require are_below(fields, @fields.size)
  claim is_named(@fields, fields, result)

  fields.map(field => @fields[field])
}

fn Schema.named(self, rules: [Rule]) -> List<Dependency> {
  proved require are_within(rules, @fields.size)
  claim are_named(@fields, rules, result)

  rules.map(rule => Dependency { from: @names(rule.from), to: @names(rule.to) })
}

// Many answers can hold one of these, without each copying all of its names.
fn Schema.frozen_dependencies(self) -> List<Frozen<Dependency>> {
  claim are_frozen(result, @dependencies)

  @dependencies.map(each => Frozen.of(each))
}

fn rules_of(fields: [Text], dependencies: [Dependency]) -> List<Rule> fails FieldError {
  claim succeeds
    == every each in dependencies { are_among(each.from, fields) and are_among(each.to, fields) }

  claim if fails FieldError(problem) { problem.is_true_of_schema(fields, dependencies) }
  claim if succeeds { are_named(fields, result, dependencies) }

  dependencies.map(dependency => {
    Rule { from: positions(fields, dependency.from), to: positions(fields, dependency.to) }
  })
}

fn positions(fields: [Text], names: [Text]) -> List<Size> fails FieldError {
  claim succeeds == are_among(names, fields)
  claim if fails FieldError(problem) { problem.is_unknown_in(names, fields) }
  claim if succeeds { is_named(fields, result, names) }

  names.map(name => Size(fields.find(name) else fail FieldError.unknown(name)))
}

fn refuse_repeats(names: [Text]) fails FieldError {
  claim succeeds == are_distinct(names)
  claim if fails FieldError(problem) { problem is :repeated(name) and is_repeated(name, names) }

  var seen = Set<Text>()
  for at, name in names {
    invariant every each: Text { seen.has(each) == names[..at].has(each) }

    if not seen.add(name) { fail :repeated(name) }
  }
}
