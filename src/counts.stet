// What an analyst sees: the database's totals, turned into counts in a designer's own keys.
import json { Json }
import ./access { AnswerGroup, StandingGroup }
import ./design { Design, Question }
import ./interview { Interview }
import ./questionnaire { Questionnaire }
import ./situations { Situation, Situations }
import ./tally { Count, Group, counts_as }

pub data QuestionCounts {
  question: Text,
  choices: Map<Text, Int>,
  answered: Int,
  refused: Int,
  skipped: Int,
  pending: Int,
}

pub data Counts { interviews: Int, finished: Int, questions: List<QuestionCounts> }
pub Counts is Json

pub fn of(
  questionnaire: Questionnaire,
  situations: Situations,
  stops: [StandingGroup],
  answers: [AnswerGroup],
) -> Counts {
  proved require situations.flow == questionnaire.flow

  // If the database's groups are right about some interviews, so is every count.
  claim every interviews: List<Interview> {
    if are_groups_of(questionnaire, situations, interviews, stops, answers) {
      are_counts_of(questionnaire.design, interviews, result)
    }
  }

  // No refusal of a required question is counted. A row for one would panic.
  claim every at, question in questionnaire.design.questions {
    if question.required == true { result.questions[at].refused == 0 }
  }

  standing = stops.map(group => number_group(questionnaire, group))
  given = count_given(questionnaire, answers)
  prove every interviews: List<Interview> {
    if are_groups_of(questionnaire, situations, interviews, stops, answers) {
      tally.are_totals_of(situations, interviews, standing, given)
    }
  } by {
    groups_agree(questionnaire, situations, interviews, stops, standing)
  }

  counts = tally.count(situations, standing, given)
  questions = questionnaire.design.questions
  Counts {
    interviews: standing.sum(group => group.interviews),
    finished: tally.count_finished(situations, standing),
    questions: List.filled_by(counts.size, at => describe(questions[at], counts[at])),
  }
}

fn number_group(questionnaire: Questionnaire, group: StandingGroup) -> Group {
  claim is_numbered(questionnaire.design, group, result)

  stop = match group.next_question {
    some(key) => questionnaire.number_of(key) else panic("an interview stands at a question")
    none => questionnaire.flow.end()
  }

  Group { situation: Situation { stop, held: group.held }, interviews: group.interviews }
}

fn count_given(questionnaire: Questionnaire, groups: [AnswerGroup]) -> List<List<Size>> {
  claim are_copied_from(questionnaire.design, groups, result)

  var given =
    questionnaire.design.questions.map(question => List.filled(question.choices.size + 1, Size(0)))
  for group in groups {
    (question, response) = questionnaire.saved_response(group.question, group.choice)
    given[question][response] = group.interviews
  }

  given
}

fn describe(question: Question, count: Count) -> QuestionCounts {
  proved require question.has_distinct_choices()
  claim result.question == question.key and result.choices.size == question.choices.size
  claim every at, choice in question.choices {
    result.choices.get(choice.key) == count.by_choice.get(at)
  }

  claim result.answered == count.by_choice.sum()
  claim result.refused == count.refused
    and result.skipped == count.skipped
    and result.pending == count.pending

  var choices = Map<Text, Int>()
  for at, choice in question.choices {
    invariant every i in at..question.choices.size { not choices.has(question.choices[i].key) }

    choices[choice.key] = count.by_choice[at]
  }

  QuestionCounts {
    question: question.key,
    choices,
    answered: count.by_choice.sum(),
    refused: count.refused,
    skipped: count.skipped,
    pending: count.pending,
  }
}

spec fn is_numbered(design: Design, row: StandingGroup, group: Group) -> Bool {
  is_at(design, row, group.situation.stop)
    and group.situation.held == row.held
    and group.interviews == row.interviews
}

proof fn groups_agree(
  questionnaire: Questionnaire,
  situations: Situations,
  interviews: [Interview],
  rows: [StandingGroup],
  groups: [Group],
) {
  spec design = questionnaire.design

  require every interview in interviews { interview.flow == situations.flow }
  require are_standing_groups_of(design, situations, interviews, rows)
  require rows.size == groups.size
    and every at, row in rows { is_numbered(design, row, groups[at]) }

  claim tally.are_groups_of(situations, interviews, groups)

  prove every at in 0..rows.size {
    every interview in interviews {
      is_in(design, situations, interview, rows[at])
        == tally.is_in(situations, interview, groups[at])
    }
  }
}

spec fn are_copied_from(design: Design, groups: [AnswerGroup], given: [List<Size>]) -> Bool {
  given.size == design.questions.size and every at, totals in given {
    totals.size == design.questions[at].choices.size + 1 and every response, total in totals {
      (any group in groups {
        is_for(design.questions[at], group, response) and total == group.interviews
      })
        or (total == 0
          and every group in groups { not is_for(design.questions[at], group, response) })
    }
  }
}

// ## What the database has to say

spec fn are_groups_of(
  questionnaire: Questionnaire,
  situations: Situations,
  interviews: [Interview],
  stops: [StandingGroup],
  answers: [AnswerGroup],
) -> Bool {
  (every interview in interviews { interview.flow == questionnaire.flow })
    and are_standing_groups_of(questionnaire.design, situations, interviews, stops)
    and are_answer_groups_of(questionnaire.design, interviews, answers)
}

spec fn is_at(design: Design, group: StandingGroup, stop: Int) -> Bool {
  match group.next_question {
    some(key) => design.questions.get(stop) is some(question) and question.key == key
    none => stop == design.questions.size
  }
}

spec fn is_for(question: Question, group: AnswerGroup, response: Int) -> Bool {
  group.question == question.key and question.is_response(response, group.choice)
}

// The interview is at the group's stop, and just the group's conditions hold for it there.
spec fn is_in(
  design: Design,
  situations: Situations,
  interview: Interview,
  group: StandingGroup,
) -> Bool {
  is_at(design, group, interview.position())
    and situations.describes(
      Situation { stop: interview.position(), held: group.held },
      interview.steps,
    )
}

// Each interview is in one group, and each group has the number that are in it.
spec fn are_standing_groups_of(
  design: Design,
  situations: Situations,
  interviews: [Interview],
  groups: [StandingGroup],
) -> Bool {
  (every interview in interviews {
    any group in groups { is_in(design, situations, interview, group) }
  })
    and every at, group in groups {
      group.interviews == interviews.count(interview => is_in(design, situations, interview, group))
        and every other in 0..at {
          groups[other].next_question != group.next_question or groups[other].held != group.held
        }
    }
}

// Each group has the number of interviews with its response on their path, and a response with no
// group has none.
spec fn are_answer_groups_of(
  design: Design,
  interviews: [Interview],
  groups: [AnswerGroup],
) -> Bool {
  every at, question in design.questions {
    every response in 0..=question.choices.size {
      total = interviews.count(interview => counts_as(interview, at, response))
      (every group in groups {
        if is_for(question, group, response) { group.interviews == total }
      }) and (total == 0 or any group in groups { is_for(question, group, response) })
    }
  }
}

// ## What an analyst has to be shown

spec fn are_counts_of(design: Design, interviews: [Interview], counts: Counts) -> Bool {
  counts.interviews == interviews.size
    and counts.finished
      == interviews.count(interview => interview.position() == design.questions.size)
    and counts.questions.size == design.questions.size
    and every at, shown in counts.questions {
      is_row_of(interviews, at, design.questions[at], shown)
    }
}

spec fn is_row_of(
  interviews: [Interview],
  at: Int,
  question: Question,
  shown: QuestionCounts,
) -> Bool {
  shown.question == question.key
    and shown.choices.size == question.choices.size
    and (every response, choice in question.choices {
      shown.choices.get(choice.key) is some(total)
        and total == interviews.count(interview => counts_as(interview, at, response))
    })
    and shown.refused
      == interviews.count(interview => counts_as(interview, at, question.choices.size))
    and shown.skipped == interviews.count(interview => tally.is_skipped(interview, at))
    and shown.pending == interviews.count(interview => tally.is_pending(interview, at))
    and shown.answered + shown.refused + shown.skipped + shown.pending == interviews.size
}
