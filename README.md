# survey

A small language for household questionnaires. `survey check SCRIPT` checks a script.
