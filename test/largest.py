#!/usr/bin/env python3
"""Gives the built server drafts of the largest size that the page can make."""
from client import joined, running_server, signed_in_admin
from surveys import CHOICES, QUESTIONS, QUOTAS, longest_draft

FIRST_ID = 10**15
TEA = "🍵"  # This takes four bytes.


def largest_draft(admin):
    draft = longest_draft(
        admin, title=TEA * 100, introduction=TEA * 1000, prompt=TEA * 300, label=lambda i: str(i).ljust(100, TEA),
        first_id=FIRST_ID, kind=lambda number: "screening" if number > 0 else "single",
    )
    everyone = list(range(FIRST_ID + CHOICES, FIRST_ID + QUESTIONS * CHOICES))
    for _ in range(QUOTAS):
        draft.add_quota(TEA * 100, 100_000, everyone)
    return draft


def check_lists(admin, draft):
    """Together, these drafts take more memory than one request may."""
    for _ in range(199):
        admin.call("surveys/duplicate", id=draft.id)
    assert joined("ann").call("taking/invitations") == []
    assert len(admin.call("surveys/list")) == 200


def check_decisions(admin, draft):
    """Each of these sends the whole draft back."""
    spare = admin.call("surveys/duplicate", id=draft.id)
    admin.call("surveys/delete", seen=admin.call("surveys/design", id=spare))
    draft.publish()
    assert [invitation["id"] for invitation in joined("bo").call("taking/invitations")] == [draft.id]


def main():
    with running_server():
        admin = signed_in_admin()
        draft = largest_draft(admin)
        check_lists(admin, draft)
        check_decisions(admin, draft)


main()
