-- Before each commit, checks every interview that has changed against its questionnaire's design.
-- This is a migration, so it can't be edited once it has run.

create function check_path() returns trigger language plpgsql as $$
declare
  checked interview;
  questions jsonb;
  stops text[];
  destinations text[];
begin
  perform set_config('survey.path_to_check', '', true);
  select * into checked from interview
    where id = (to_jsonb(new) ->> tg_argv[0])::bigint for no key update;
  select design -> 'questions' into questions from questionnaire
    where id = checked.questionnaire_id and is_open;
  if questions is null then
    raise 'interview % is on a questionnaire that isn''t open', checked.id;
  end if;

  -- An open design has no loop. So the counted answers make one path, from the first question to
  -- the next, just when each of those stops is the destination of exactly one step.
  stops := array(
    select question from answer where interview_id = checked.id and is_counted
    union all
    select coalesce(checked.next_question, 'end')
    order by 1);
  destinations := array(
    select questions -> 0 ->> 'key'
    union all
    select case
      when answer.choice is null then coalesce(asked.if_refused, asked.next)
      else (
        select coalesce(chosen.skip_to, asked.next)
        from jsonb_to_recordset(asked.choices) as chosen (key text, skip_to text)
        where chosen.key = answer.choice)
      end
    from answer
    join jsonb_to_recordset(questions) as asked (key text, next text, if_refused text, choices jsonb)
      on asked.key = answer.question
    where answer.interview_id = checked.id and answer.is_counted
    order by 1);

  -- The path mustn't stop short either, at a question that has its answer.
  if stops <> destinations
    or checked.next_question = 'end'
    or exists (select from answer where interview_id = checked.id and question = checked.next_question)
  then
    raise 'the path of interview % doesn''t follow its answers', checked.id;
  end if;

  return null;
end $$;

-- A correction can change a thousand rows, and only the first of them asks for a check.
create function needs_path_check(id bigint) returns boolean language plpgsql as $$
begin
  if current_setting('survey.path_to_check', true) = id::text then return false; end if;
  perform set_config('survey.path_to_check', id::text, true);
  return true;
end $$;

create constraint trigger path_follows_answers after insert or update on interview
  initially deferred for each row when (needs_path_check(new.id))
  execute function check_path('id');

create constraint trigger path_follows_answers after insert or update on answer
  initially deferred for each row when (needs_path_check(new.interview_id))
  execute function check_path('interview_id');
