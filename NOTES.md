# Notes

## Open questions
- **May a hard level be set below what a user already keeps?** The spec says that a hard level "can never be exceeded". That's read as a rule for whatever enforces the quotas, so the edit is accepted, and the summary warns that the user can add nothing more. Refusing it would let one heavy user hold up a template for everybody.
- **What about a user who was over the soft level, but has no grace start on record?** There's none to keep, so their grace begins when that limit is next changed.
- **Is a template a file, or another user?** Here it's a file of settings, so that it can change one value and leave the rest.
- **What do the quota file and the usage look like?** The spec names no format, so both are text files, which README.md describes. The command doesn't measure usage or enforce limits.

## Rules that must always hold
1. No limit has its hard level below its soft level.
2. If a lowered soft level leaves me over it, my grace begins at the moment of the change, and never earlier.
3. If I was already over the soft level, and still am, I keep the grace start that I had.
4. If my text wasn't changed, my record stays the same, byte for byte.
5. The old quota file is safe in the backup before the new one replaces it.
6. An edit is saved whole or not at all, and never undoes what somebody else saved meanwhile.
