#!/usr/bin/env python3
"""Gives the built server drafts of the largest size that the page can make."""
from client import joined, running_server, signed_in_admin

QUESTIONS, CHOICES, QUOTAS = 50, 20, 100
FIRST_ID = 10**15
TEA = "🍵"  # This takes four bytes.


def largest_draft(admin):
    id = admin.call("surveys/create", details=dict(title=TEA * 100, introduction=TEA * 1000))
    for number in range(QUESTIONS):
        choices = [dict(id=FIRST_ID + number * CHOICES + i, label=str(i).ljust(100, TEA)) for i in range(CHOICES)]
        kind = "screening" if number > 0 else "single"
        admin.call("questions/add", survey_id=id, wording=dict(prompt=TEA * 300, kind=kind, choices=choices))
    everyone = list(range(FIRST_ID + CHOICES, FIRST_ID + QUESTIONS * CHOICES))
    for _ in range(QUOTAS):
        admin.call("quotas/add", survey_id=id, terms=dict(name=TEA * 100, cap=100_000, choice_ids=everyone))
    return id


def check_lists(admin, id):
    """Together, these drafts take more memory than one request may."""
    for _ in range(199):
        admin.call("surveys/duplicate", id=id)
    assert joined("ann").call("taking/invitations") == []
    assert len(admin.call("surveys/list")) == 200


def check_decisions(admin, id):
    """Each of these sends the whole draft back."""
    spare = admin.call("surveys/duplicate", id=id)
    admin.call("surveys/delete", seen=admin.call("surveys/design", id=spare))
    admin.call("surveys/publish", seen=admin.call("surveys/design", id=id))
    assert [invitation["id"] for invitation in joined("bo").call("taking/invitations")] == [id]


def main():
    with running_server():
        admin = signed_in_admin()
        id = largest_draft(admin)
        check_lists(admin, id)
        check_decisions(admin, id)


main()
