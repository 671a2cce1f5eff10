part of progress

proof fn path_follows_the_rules(
  questionnaire: Questionnaire,
  interview: Interview,
  progress: Progress,
) {
  require interview.flow == questionnaire.flow
  require shows_the_path(questionnaire.design, interview, progress.answers)
  require key_asked(progress, progress.answers.size)
    == key_at(questionnaire.design.questions, interview.position())
  claim follows_the_rules(questionnaire.design, interview.steps, progress)

  prove every at in 0..=interview.steps.size {
    key_asked(progress, at) == design_rules.key_after(questionnaire.design, interview.steps[..at])
  } by {
    design_rules.next_stops_agree(questionnaire, interview.steps[..at])
  }
}

proof fn finished_path_is_whole(
  questionnaire: Questionnaire,
  interview: Interview,
  answers: [Answer],
) {
  require interview.flow == questionnaire.flow and interview.position() == interview.flow.nodes.size
  require shows_the_path(questionnaire.design, interview, answers)
  claim design_rules.is_whole_route(questionnaire.design, answers.map(answer => answer.question))

  path_is_a_route(interview)
  design_rules.whole_routes_agree(
    questionnaire,
    answers.map(answer => answer.question),
    interview.path,
  )
}

proof fn none_was_to_be_passed_over(
  questionnaire: Questionnaire,
  interview: Interview,
  progress: Progress,
  at: Int,
) {
  spec design = questionnaire.design

  require interview.flow == questionnaire.flow and 0 <= at <= progress.answers.size
  require shows_the_path(design, interview, progress.answers)
  require key_asked(progress, progress.answers.size)
    == key_at(design.questions, interview.position())

  claim every question in design.questions {
    if question.key == key_asked(progress, at) { is_called_for(question, progress.answers[..at]) }
  }

  stop = interview.path[at]
  if stop < design.questions.size {
    design_rules.gates_agree(questionnaire, interview.steps[..at], stop)
    calls_agree(design, design.questions[stop], interview.steps[..at], progress.answers[..at])
  }
}

proof fn calls_agree(design: Design, question: Question, steps: [Step], answers: [Answer]) {
  require are_steps_of(design, steps, answers) and question.has_valid_ask_if(design.questions)
  claim is_called_for(question, answers) == design_rules.is_called_for(design, question, steps)
}

proof fn quotes_are_on_the_path(
  questionnaire: Questionnaire,
  interview: Interview,
  answers: [Answer],
) {
  require interview.flow == questionnaire.flow and design_rules.is_sound(questionnaire.design)
  require shows_the_path(questionnaire.design, interview, answers)
  claim quotes_only(
    questionnaire.design,
    key_at(questionnaire.design.questions, interview.position()),
    answers,
  )

  design_rules.soundness_agrees(questionnaire)
  if questionnaire.design.questions.get(interview.position()) is some(question) {
    prove every at, quoted in questionnaire.design.questions {
      if wording.quotes(question.text, quoted.key) {
        any answer in answers { answer.question == quoted.key }
      }
    } by {
      quotes_are_collected(interview, at)
    }
  }
}

proof fn each_is_shown_once(
  questionnaire: Questionnaire,
  interview: Interview,
  progress: Progress,
) {
  require interview.flow == questionnaire.flow and design_rules.is_sound(questionnaire.design)
  require shows_the_path(questionnaire.design, interview, progress.answers)
  require shows_the_rest(questionnaire.design, interview, progress.waiting, :waiting)
  require shows_the_rest(questionnaire.design, interview, progress.outdated, :outdated)
  require shows_the_rest(questionnaire.design, interview, progress.stranded, :stranded)
  claim every at, question in questionnaire.design.questions {
    times_shown(progress.answers, question)
        + times_shown(progress.waiting, question)
        + times_shown(progress.outdated, question)
        + times_shown(progress.stranded, question)
      == Int(interview.responses[at] is not none)
  } by {
    // The path has no question twice, and the other three lists split what it leaves out.
    design_rules.endings_agree(questionnaire)
    path_has_no_repeat(interview)
    shown_on_the_path(questionnaire, interview, progress.answers, at, progress.answers.size)
    size = questionnaire.design.questions.size
    shown_aside(questionnaire, interview, progress.waiting, :waiting, at, size)
    shown_aside(questionnaire, interview, progress.outdated, :outdated, at, size)
    shown_aside(questionnaire, interview, progress.stranded, :stranded, at, size)
  }
}

proof fn shown_on_the_path(
  questionnaire: Questionnaire,
  interview: Interview,
  answers: [Answer],
  at: Size,
  steps: Int,
) {
  require at < questionnaire.design.questions.size and 0 <= steps <= answers.size
  require shows_the_path(questionnaire.design, interview, answers)
    and not has_repeat(interview.path)
  claim times_shown(answers[..steps], questionnaire.design.questions[at])
    == Int(any i in 0..steps { interview.path[i] == at })
  decreases steps

  if steps > 0 {
    shown_on_the_path(questionnaire, interview, answers, at, steps - 1)
  }
}

proof fn shown_aside(
  questionnaire: Questionnaire,
  interview: Interview,
  answers: [Answer],
  list: Aside,
  at: Size,
  limit: Int,
) {
  require at < questionnaire.design.questions.size and limit >= 0
  require shows_those_before(questionnaire.design, interview, answers, list, limit)
  claim times_shown(answers, questionnaire.design.questions[at])
    == Int(at < limit and is_set_aside(interview, at, list))
  decreases limit

  if limit > 0 {
    earlier = if is_set_aside(interview, limit - 1, list) {
      answers[..answers.size - 1]
    } else {
      answers
    }

    shown_aside(questionnaire, interview, earlier, list, at, limit - 1)
  }
}
