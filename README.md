# Keep It Here or Centrally

An HTTP service on Postgres that replays a parts distributor's demand under local, regional and
central stocking. SPEC.md is its brief, and NOTES.md has its rules.
