"""Adds and removes the built server's members, and asks about their quotas."""
from .client import LOGIN, act_as, call, log_in


def login_of(name):
    return {"name": name, "password": f"{name} password"}


def member(name):
    act_as(log_in(LOGIN))
    call("POST", "/members", login_of(name), 201)
    return log_in(login_of(name))


def remove(name):
    act_as(log_in(LOGIN))
    [found] = [each for each in call("GET", "/members")["members"] if each["name"] == name]
    call("DELETE", f"/members/{found['id']}", status=204)


def is_over_quota(who):
    act_as(who)
    return call("POST", "/folders/root/folders", {"name": "more"}, 403)["error"] == "over_quota"
