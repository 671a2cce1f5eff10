# Survey Skip Checker

A questionnaire service on Postgres, written in Stet. SPEC.md says what it's for.
