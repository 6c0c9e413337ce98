// Where each shelved panel was in the story.
