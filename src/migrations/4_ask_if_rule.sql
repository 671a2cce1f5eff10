-- Replaces outdated_rule.sql's check with one that also follows `ask_if`. path_rule.sql's triggers
-- still call it. This is a migration, so it can't be edited once it has run.

-- `responses` has an interview's counted answers, as in {"place": "home"}, with null for a refusal.
-- Only those to the `earlier` questions can make a condition hold.
create function ask_if_holds(ask_if jsonb, responses jsonb, earlier text[]) returns boolean
language plpgsql immutable as $$
declare
  conditions jsonb := coalesce(ask_if -> 'all', ask_if -> 'any');
  condition jsonb;
  choice text;
  held int := 0;
begin
  for number in 0..jsonb_array_length(conditions) - 1 loop
    condition := conditions -> number;
    choice := responses ->> (condition ->> 'question');
    if (case when choice is null then condition -> 'refused' = 'true'
        else condition -> 'choices' ? choice end)
      and condition ->> 'question' = any (earlier)
    then
      held := held + 1;
    end if;
  end loop;

  return case when ask_if ? 'all' then held = jsonb_array_length(conditions) else held > 0 end;
end $$;

-- The first question, and then the destination of each step, once any questions have been passed
-- over. That depends on the steps before it, so this takes them in order. A choice that its
-- question doesn't have leads to null.
create function walk_path(questions jsonb, responses jsonb) returns text[]
language plpgsql immutable as $$
declare
  numbers jsonb := (
    select jsonb_object_agg(listed ->> 'key', place - 1)
    from jsonb_array_elements(questions) with ordinality as list (listed, place));
  stop text := questions -> 0 ->> 'key';
  earlier text[] := '{}';
  asked jsonb;
  chosen jsonb;
begin
  for visits in 0..jsonb_array_length(questions) loop
    asked := questions -> (numbers ->> stop)::int;
    if asked ? 'ask_if' then
      if not ask_if_holds(asked -> 'ask_if', responses, earlier) then
        stop := coalesce(asked #>> '{ask_if,otherwise}', asked ->> 'next');
        continue;
      end if;
    end if;

    if stop is null or not responses ? stop then return earlier || stop; end if;
    earlier := earlier || stop;
    if responses ->> stop is null then
      stop := coalesce(asked ->> 'if_refused', asked ->> 'next');
    else
      chosen := jsonb_path_query_first(
        asked, '$.choices[*] ? (@.key == $choice)', jsonb_build_object('choice', responses -> stop));
      stop := case when chosen is not null then coalesce(chosen ->> 'skip_to', asked ->> 'next') end;
    end if;
  end loop;

  raise 'an open questionnaire has a loop';
end $$;

create or replace function check_path() returns trigger language plpgsql as $$
declare
  checked interview;
  questions jsonb;
  stops text[];
  destinations text[];
  outdated text[];
begin
  perform set_config('survey.path_to_check', '', true);
  select * into checked from interview
    where id = (to_jsonb(new) ->> tg_argv[0])::bigint for no key update;
  select design -> 'questions' into questions from questionnaire
    where id = checked.questionnaire_id and is_open;
  if questions is null then
    raise 'interview % is on a questionnaire that isn''t open', checked.id;
  end if;

  -- An open design has no loop. So the counted answers make one path, from the first question to
  -- the next, just when each of those stops is the destination of exactly one step.
  stops := array(
    select question from answer where interview_id = checked.id and is_counted
    union all
    select coalesce(checked.next_question, 'end')
    order by 1);
  if questions @? '$[*].ask_if' then
    destinations := array(
      select unnest(walk_path(questions, (
        select coalesce(jsonb_object_agg(question, choice), '{}') from answer
        where interview_id = checked.id and is_counted)))
      order by 1);
  else
    destinations := array(
      select questions -> 0 ->> 'key'
      union all
      select case
        when answer.choice is null then coalesce(asked.if_refused, asked.next)
        else (
          select coalesce(chosen.skip_to, asked.next)
          from jsonb_to_recordset(asked.choices) as chosen (key text, skip_to text)
          where chosen.key = answer.choice)
        end
      from answer
      join jsonb_to_recordset(questions)
        as asked (key text, next text, if_refused text, choices jsonb) on asked.key = answer.question
      where answer.interview_id = checked.id and answer.is_counted
      order by 1);
  end if;

  if stops <> destinations or checked.next_question = 'end' then
    raise 'the path of interview % doesn''t follow its answers', checked.id;
  end if;

  -- No counted answer is outdated. The path mustn't stop short either, so if the next question has
  -- an answer, that one is.
  outdated := array(
    select question from answer
    join jsonb_to_recordset(questions) as asked (key text, text text) on asked.key = answer.question
    where interview_id = checked.id and (is_counted or question = checked.next_question)
      and strpos(asked.text, '{') > 0
      and given_for <> quoted_responses(
        asked.text,
        (select jsonb_object_agg(question, choice) from answer where interview_id = checked.id)));
  if outdated <> array(
    select question from answer where interview_id = checked.id and question = checked.next_question)
  then
    raise 'interview % counts an outdated answer, or asks again for one that isn''t', checked.id;
  end if;

  return null;
end $$;
