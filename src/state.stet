// What the server saves, and the rules that it follows. Rows are held in memory, and each change is
// synced to a log on disk before the reply is sent.
import server/backend_uploads { SavedFile }
import server/members
import server/private_rows { Private }
import server/saved_state
import server/store
import ../share/prices { Price, Prices }
import ../share/segment_terms { SegmentName }
import ../share/study_terms { AddOnDetails, Stage, StudyDetails }
import ./roles { Role }
import ./study_rules

// A form shows the message that follows each `where`.
pub type UserName = Text
  where not it.is_blank() and it.char_count() <= 100, "Enter a name of up to 100 characters."

// A new picture has a new id, so a browser never shows the one that it replaced.
pub data Picture { id: Text, file: SavedFile }

pub data AddOn { id: Text, details: AddOnDetails, picture: Picture? = none }

pub data Study {
  producer_id: Text,
  details: StudyDetails,
  stage: Stage = :draft,
  add_ons: List<AddOn> = [],
  join_code: Text? = none,  // the secret part of its link, while that's turned on
}

pub fn Study.is_run_by(self, user_id: Str, rank: Int) -> Bool {
  // The rules and access.stet both call this, so only these claims would notice a mistake in it.
  // As part of the rules, it doesn't call `roles.is_in_studio`.
  claim if rank < Role.producer.rank() { not result }
  claim if rank < Role.admin.rank() and user_id != @producer_id { not result }

  rank >= Role.admin.rank() or (rank >= Role.producer.rank() and @producer_id == user_id)
}

// The ids of a study, a tester and an add-on. With this as its key, no answer can be there twice.
pub type AnswerKey = (Text, Text, Text)

pub type State {
  // By user id. Names needn't be unique, so the studio is also shown each account's address.
  pub names: store.Table<Text, UserName> = store.Table(),

  // By user id too. Each row is the id of the admin who last gave them a studio role, if that was
  // before they had accepted their invitation. Older versions of the app didn't save these.
  pub role_givers: store.Table<Text, Text> = store.Table(),
  pub studies: store.Table<Text, Study> = store.Table(),  // by id

  // By study and tester. Each row is when they joined its panel.
  pub seats: store.Table<(Text, Text), Moment> = store.Table(),

  // By study and tester too. Each row is when they were last removed, and stops them using its
  // link.
  pub removals: store.Table<(Text, Text), Moment> = store.Table(),

  // By study and tester too. Each row is when they last left the studio while that study was under
  // way, and keeps them off its panel for good.
  pub bars: store.Table<(Text, Text), Moment> = store.Table(),

  pub answers: store.Table<AnswerKey, Private<Prices>> = store.Table(),
  pub picks: store.Table<(Text, Text), Price> = store.Table(),  // by study and add-on

  // By study and segment. Ids sort by age, so these are in the order that they were added.
  pub segments: store.Table<(Text, Text), SegmentName> = store.Table(),

  // By study and tester. Each row is the id of their segment, and "No segment" has no rows.
  pub placings: store.Table<(Text, Text), Text> = store.Table(),
}

pub State is store.Tables

pub const database = saved_state.Database<State>.new()

// Users sign in with an email address that they've shown is theirs. Their session is in a cookie.
pub const store_options: saved_state.Options = saved_state.Options {
  members: members.Options {
    token_transport: :cookie,
    names: :confirmed_emails,
    // So that an admin who leaves can be removed by another. Any admin can then demote or disable
    // the rest.
    top_role: Role.admin.rank(),
  },
}

pub State is saved_state.Stored {
  keeps_members = true
  keeps_jobs = true
  keeps_files = true
  staff_role = Role.producer.rank()  // The lowest rank for an export that takes `Staff`.

  // This runs after every change, whichever mutation, job or sign-up made it. If a rule is broken,
  // nothing is saved. Each `proved require` has `stet prove` show that no mutation breaks its rule.
  fn rules(before: State, after: State, edit tx: saved_state.Tx) {
    // A new table won't compile until it's listed here. That's a reminder to give it a rule.
    State {
      names: _,
      role_givers: _,
      studies: _,
      seats: _,
      removals: _,
      bars: _,
      answers: _,
      picks: _,
      segments: _,
      placings: _,
    } = after

    tx.guard_rule(
      "only the studio can set someone else's name",
      study_rules.only_own_names(before, after, tx),
    )

    tx.guard_rule(
      "a study only waits for testers who have accounts",
      study_rules.seats_have_accounts(before, after),
    )

    tx.guard_rule(
      "whoever is made a tester is barred from the studies that they could watch",
      study_rules.demotions_leave_bars(after, tx),
    )

    tx.guard_rule(
      "a change of role alters no panel and no prices",
      study_rules.roles_leave_panels_alone(before, after, tx),
    )

    tx.guard_rule(
      "an invitation has a studio role only while its giver is an admin",
      study_rules.givers_are_admins(after, tx),
    )

    tx.guard_rule(
      "whoever gives an invitation a studio role is saved as its giver",
      study_rules.givers_are_saved(after, tx),
    )

    kept_bars =
      tx.keeps_rule("a bar lasts as long as its study", study_rules.bars_never_end(before, after))
    proved require kept_bars

    kept_barred_off = tx.keeps_rule(
      "nobody is on a panel that they're barred from",
      study_rules.barred_have_no_seats(before, after),
    )
    proved require kept_barred_off

    kept_own_studies = tx.keeps_rule(
      "only its producer or an admin changes a study",
      study_rules.only_own_studies(before, after, tx),
    )
    proved require kept_own_studies

    kept_stages = tx.keeps_rule(
      "a study goes from draft to open to closed",
      study_rules.stages_go_forward(before, after),
    )
    proved require kept_stages

    kept_questions = tx.keeps_rule(
      "an opened study keeps its add-ons and its currency",
      study_rules.questions_stay_fixed(before, after),
    )
    proved require kept_questions

    kept_own_panels = tx.keeps_rule(
      "a study's producer decides who is on its panel",
      study_rules.only_own_panels(before, after, tx),
    )
    proved require kept_own_panels

    kept_closed = tx.keeps_rule(
      "a closed study never changes",
      study_rules.closed_studies_stay_fixed(before, after),
    )
    proved require kept_closed

    kept_own_prices = tx.keeps_rule(
      "testers give only their own prices, in an open study",
      study_rules.only_own_prices(before, after, tx),
    )
    proved require kept_own_prices

    kept_panel_prices = tx.keeps_rule(
      "only the panel's prices are kept",
      study_rules.prices_have_seats(before, after),
    )
    proved require kept_panel_prices

    kept_own_picks = tx.keeps_rule(
      "only a study's producer picks its prices",
      study_rules.only_own_picks(before, after, tx),
    )
    proved require kept_own_picks

    kept_own_segments = tx.keeps_rule(
      "only a study's producer changes its segments",
      study_rules.only_own_segments(before, after, tx),
    )
    proved require kept_own_segments

    kept_placings = tx.keeps_rule(
      "only the panel is in segments, and only in its study's",
      study_rules.placings_have_seats_and_segments(before, after),
    )
    proved require kept_placings
  }
}
