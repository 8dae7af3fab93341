# callorder

Checks that client programs use objects in the order that their library's author declared.
