-- Replaces ask_if_rule.sql's check with one that also refuses a refusal of a required question.
-- path_rule.sql's triggers still call it. This is a migration, so it can't be edited once it has run.

create or replace function check_path() returns trigger language plpgsql as $$
declare
  checked interview;
  questions jsonb;
  required jsonb;
  stops text[];
  destinations text[];
  outdated text[];
begin
  perform set_config('survey.path_to_check', '', true);
  select * into checked from interview
    where id = (to_jsonb(new) ->> tg_argv[0])::bigint for no key update;
  select design -> 'questions' into questions from questionnaire
    where id = checked.questionnaire_id and is_open;
  if questions is null then
    raise 'interview % is on a questionnaire that isn''t open', checked.id;
  end if;

  -- This covers the answers that are off the path too.
  required := jsonb_path_query_array(questions, '$[*] ? (@.required == true).key');
  if required <> '[]' then
    if exists (
      select from answer where interview_id = checked.id and choice is null and required ? question)
    then
      raise 'interview % has a refusal of a required question', checked.id;
    end if;
  end if;

  -- An open design has no loop. So the counted answers make one path, from the first question to
  -- the next, just when each of those stops is the destination of exactly one step.
  stops := array(
    select question from answer where interview_id = checked.id and is_counted
    union all
    select coalesce(checked.next_question, 'end')
    order by 1);
  if questions @? '$[*].ask_if' then
    destinations := array(
      select unnest(walk_path(questions, (
        select coalesce(jsonb_object_agg(question, choice), '{}') from answer
        where interview_id = checked.id and is_counted)))
      order by 1);
  else
    destinations := array(
      select questions -> 0 ->> 'key'
      union all
      select case
        when answer.choice is null then coalesce(asked.if_refused, asked.next)
        else (
          select coalesce(chosen.skip_to, asked.next)
          from jsonb_to_recordset(asked.choices) as chosen (key text, skip_to text)
          where chosen.key = answer.choice)
        end
      from answer
      join jsonb_to_recordset(questions)
        as asked (key text, next text, if_refused text, choices jsonb) on asked.key = answer.question
      where answer.interview_id = checked.id and answer.is_counted
      order by 1);
  end if;

  if stops <> destinations or checked.next_question = 'end' then
    raise 'the path of interview % doesn''t follow its answers', checked.id;
  end if;

  -- No counted answer is outdated. The path mustn't stop short either, so if the next question has
  -- an answer, that one is.
  outdated := array(
    select question from answer
    join jsonb_to_recordset(questions) as asked (key text, text text) on asked.key = answer.question
    where interview_id = checked.id and (is_counted or question = checked.next_question)
      and strpos(asked.text, '{') > 0
      and given_for <> quoted_responses(
        asked.text,
        (select jsonb_object_agg(question, choice) from answer where interview_id = checked.id)));
  if outdated <> array(
    select question from answer where interview_id = checked.id and question = checked.next_question)
  then
    raise 'interview % counts an outdated answer, or asks again for one that isn''t', checked.id;
  end if;

  return null;
end $$;
