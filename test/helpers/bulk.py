"""Adds tickets by SQL, for checks that need too many to send."""
import os
import subprocess

from .api import add_team


def run_sql(statement):
    subprocess.run(["psql", "-q", os.environ["DATABASE_URL"], "-c", statement], check=True)


def add_full_team(name, size, capacity, room=0):
    """Only its last agent has room. Sending the other tickets one by one would take many minutes."""
    team, agents = add_team(name, [capacity] * size)
    run_sql(f"""
        with added as (
          insert into ticket (channel, sender, subject, body, priority, status, team_id, agent_id)
          select 'mail', 'kim', '', '', 0, 'open', team_id, id
          from agent, generate_series(1, {capacity}) n
          where team_id = {team} and (id <> {agents[-1]} or n > {room}) returning *)
        insert into assignment select id, team_id, agent_id from added""")
    return team, agents


def add_largest_team(name, room):
    return add_full_team(name, 200, 100, room)


def add_backlog(team, size):
    """Leaves the team as it is between two batches of a drain, but with no job to race against."""
    run_sql(f"""
        insert into ticket (channel, sender, subject, body, priority, status, team_id)
        select 'mail', 'kim', '', '', 0, 'waiting', {team} from generate_series(1, {size})""")


def add_reserved_backlog(team, size, named, other):
    """Half of it waits for `named`, and `other` has handed back the rest."""
    run_sql(f"""
        insert into ticket (
          channel, sender, subject, body, priority, status, team_id, waits_for, handed_back_by)
        select 'mail', 'kim', '', '', 0, 'waiting', {team}, case when n % 2 = 0 then {named} end,
          case when n % 2 = 0 then array[]::int8[] else array[{other}] end
        from generate_series(1, {size}) n""")


def add_closed(each):
    """Gives every agent this many closed tickets. The triggers would only make that slow."""
    run_sql(f"""
        alter table ticket disable trigger user;
        insert into ticket (channel, sender, subject, body, priority, status, team_id, agent_id)
        select 'mail', 'kim', '', '', 0, 'closed', team_id, id
        from generate_series(1, {each}) n, agent order by n;
        alter table ticket enable trigger user""")
