#!/usr/bin/env python3
"""Fills the server with waiting jobs and then with scheduled masks, and lifts the mask that empties it."""
import shutil
import sys

sys.dont_write_bytecode = True
from filling import LATER, fill, submit_large_job
from service import Platform, Team, at_once, call, wait_until


def check(team_count, keys_each):
    shutil.rmtree("data", ignore_errors=True)
    with Platform(STET_MEMORY="96M") as platform:
        classes = [f"class-{number}" for number in range(1000 // team_count)]
        teams = [Team.found(f"ann{number}", classes, keys_each) for number in range(team_count)]
        masks = [team.mask(classes[0]) for team in teams]
        other = Team.found("bo", ["open", "masked"])
        other_mask = other.mask("masked")
        other.submit("masked", "other")

        def submit(number):
            return submit_large_job(teams[number % team_count], classes[0], number)

        def schedule(number):
            name = classes[1 + number // team_count % (len(classes) - 1)]
            return teams[number % team_count].send("POST", f"/classes/{name}/masks", LATER)

        jobs, scheduled = fill(submit), fill(schedule)
        print(f"{len(jobs)} jobs and {len(scheduled)} scheduled masks were accepted")
        assert len(jobs) > 5000

        # The masks that were refused have left nothing.
        saved = sum(sum(at_once(lambda name: len(team.show(name)["masks"]), classes[1:])) for team in teams)
        assert saved == len(scheduled)

        # A retry still gets the first reply.
        request = ("POST", f"{other.path}/classes/open/masks", other.session, 201, {})
        urgent = call(*request, retry_key="repair")
        assert call(*request, retry_key="repair") == urgent
        other.delete(f"/classes/open/masks/{urgent['id']}")

        other.delete(other_mask)
        wait_until(lambda: platform.runner.began == ["other"], "the other team's job ran")

        for team, mask in zip(teams, masks):
            team.delete(mask)
        wait_until(lambda: sum(team.show(classes[0])["succeeded"] for team in teams) == len(jobs), "all jobs ran")
        assert sorted(platform.runner.began) == sorted(["other", *map(str, jobs)])
        assert submit(0)[0] == 202 and schedule(0)[0] == 201


check(team_count=1, keys_each=20)
check(team_count=20, keys_each=1)
