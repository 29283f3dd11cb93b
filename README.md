# mirrors
An editable sequence with nested fields. A change inside one field appears in all the fields that are linked to it.
