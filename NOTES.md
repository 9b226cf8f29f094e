# Notes

## Open questions
SPEC.md is a brief, so these were decided without the owner.
- **What makes a bulletin newer?** The issue time that its forecaster wrote in it, and not the order of arrival. At the same instant, an ending beats a start or an extension, and the later of two ending times wins.
- **May a newer bulletin bring a warning back?** Yes, in the counties that it names. Only a late one can't.
- **What if an upgrade arrives after a newer bulletin canceled the weaker warning?** The stronger one starts, as it would have if the two had arrived in order. Nobody canceled it, and hiding it would be the worse mistake.
- **What is stronger?** A higher level, whatever the hazard. To replace a warning with another of the same level, start one and cancel the other.
- **What is "the same warning" on the ticker?** The same hazard and level. Viewers don't see a warning's number, so two groups that differed only by it would read as a repeat.

## Rules that must always hold
1. Canceling a warning for one county leaves it standing in the others.
2. A late bulletin never revives something that a newer one ended. The order in which bulletins arrive makes no difference.
3. A screen that has just connected shows exactly the same warnings as one that was listening all along.
4. A screen shows every warning in force in its counties and nothing else, and is sent only what changed there.
5. An upgrade never weakens a warning, and leaves no moment at which a screen shows neither.
6. The ticker names each warned county under the right warning and ending time, once.
7. Only a forecaster can publish, and a bulletin that got `OK` survives a crash.
