# Notes

## Open questions about the spec
- **Are small children counted?** The spec gives each person business partners, which an infant
  can't have. So the census begins at twelve, the age of apprenticeship.
- **How many is "a few"?** Here it's 1 to 10 peoples and 1 to 30 trades. With many more, the rarest
  trade would be too small to give everyone a partner in another town.
- **Where do bookmarks print?** On standard output, when the program ends. Nothing is saved.

## Rules that must always hold
1. Every count equals the sum of the counts beneath it, under any filter.
2. A count is of real people: if it says three left-handed bell founders, I can go down and meet
   exactly three.
3. A place or a person is the same whatever route or order led there, today or tomorrow.
4. If one person names another as a relative or a partner, the other names them back.
5. Everyone has a relative and a business partner in another town.
6. Nothing is made until I open it, so an empire of millions answers each key at once.
7. Every bookmark that I keep is printed, however I leave.
