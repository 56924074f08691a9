# Dance entries after dropouts

Reclassifies a team's paid competition routines when dancers leave or swap.

    stet build
    tmp/main example/rules.json example/team.json example/changes.json
