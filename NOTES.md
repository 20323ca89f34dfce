# Notes

## Open questions
- **Is someone who is already in a room an outsider once it closes?** We say no. Closing keeps
  everyone who is there, as on any IRC server, so the chair should read the names and kick strays.
- **Should a closed room outlive its last member?** We say no, as RFC 2811 does. Whoever joins that
  name next chairs a new, open room, with none of the old one's topic or invitations.
- **May a nickname contain a tilde?** The RFC's case rule names it, but its grammar for nicknames
  leaves it out. We follow both: `NICK ann~` is refused, and `ann~` as a target finds `ann^`.
- **Do letters outside ASCII have a case?** The RFC gives them none, so `#É` and `#é` are two rooms.
  Nicknames are ASCII, so the question doesn't arise for them.

## Rules that must always hold
1. Names that differ only by case are the same name everywhere, and `{}|^` are the lowercase of
   `[]\~`. So no two people ever have the same nickname.
2. Nobody gets into a closed room unless one of its chairs invited them.
3. Nobody outside a closed room hears what's said there, or sees its topic or who is in it.
4. My invitation is mine. It follows me to a new nickname, and whoever takes my old one gets nothing.
5. Only a chair can close or open a room, kick someone or appoint a chair, and a room always has one.
6. Nobody can make a line that I receive look as if it came from someone else.
7. A slow or noisy client doesn't hold up anyone else, and I never miss a line while I stay connected.
