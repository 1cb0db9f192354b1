#!/usr/bin/env python3
"""Ends the built program abruptly, before its timer saves, and checks that the last knot is kept."""
import os

from harness import LEAVE_FULL_SCREEN, Terminal, read_khipu

os.mkdir("work")
for ending in ["closed", "terminated"]:
    terminal = Terminal()

    # The file is outside the working folder, which the program's limits have to allow.
    with terminal.run(f"../{ending}.json", cwd="work") as program:
        terminal.wait_for("A bare main cord")
        terminal.type("pl5")
        terminal.wait_for("Proposed value 5")
        if ending == "closed":
            os.close(terminal.keyboard)
            program.wait(30)
        else:
            program.terminate()
            terminal.wait_for(LEAVE_FULL_SCREEN)
            assert program.wait(30) == -15
            terminal.assert_put_back()

    [cord] = read_khipu(f"{ending}.json")["cords"]
    assert cord["observed"]["clusters"][0]["knots"] == [{"long": 5}], cord

assert os.listdir("work") == []
