# Notes

## Open questions
- **Where is the old Python module?** It didn't come with the spec, so legacy/workforce.py stands in
  for it. Its offsets, its break allowances and its target (80% of calls answered in 20 seconds) are
  guesses, and so every "old" figure is too until the real module replaces it.
- **How long is the allowed stretch?** The spec gives no number. It's 180 minutes unless an option
  says otherwise.
- **What if a prayer time can't be honored along with the other rules?** The rules below win, and
  the request is reported as missed.

## Rules that must always hold
1. My shift starts and ends when the roster says, and all my breaks are inside it.
2. I get exactly as many break minutes as the old module gave me.
3. A pinned break never moves.
4. I never work longer than the allowed stretch without a break.
5. If I speak two languages, I count toward one queue at a time, and toward none while on a break.
6. I get a break for each prayer time that I asked for, or my card says that I didn't.
