-- Each answer keeps the responses that its question quoted when it was given, as in
-- {"place": "home"}, with null for a refusal. This is a migration, so it can't be edited once it
-- has run.

-- `responses` has the same form, for all of an interview's answers.
create function quoted_responses(wording text, responses jsonb) returns jsonb
language sql immutable as $$
  select coalesce(jsonb_object_agg(piece, responses -> piece), '{}')
  from unnest(string_to_array(replace(wording, '}', '{'), '{')) with ordinality as cut (piece, place)
  where place % 2 = 0
$$;

alter table answer add column given_for jsonb not null default '{}';
alter table answer alter column given_for drop default;

-- The answers that are already saved count as given for the responses as they now stand. That
-- changes no path, so none has to be checked.
alter table answer disable trigger user;

with quoting as materialized (
  select questionnaire.id as questionnaire_id, asked.key, asked.text
  from questionnaire, jsonb_to_recordset(design -> 'questions') as asked (key text, text text)
  where is_open and strpos(asked.text, '{') > 0
), kept as materialized (
  select interview.id, questionnaire_id, jsonb_object_agg(question, choice) as responses
  from interview join answer on interview_id = interview.id
  group by interview.id
)
update answer set given_for = quoted_responses(quoting.text, kept.responses)
from kept join quoting using (questionnaire_id)
where interview_id = kept.id and question = quoting.key;

alter table answer enable trigger user;
