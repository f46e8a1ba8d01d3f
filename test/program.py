# Writes the files for the built program, $PROGRAM, and runs it. The large tests import this. It has
# no #! line, so it isn't run as a test itself.
import json
import os
import subprocess
import tempfile


class Program:
    # The files go in a folder of their own. Each run has `time_limit` seconds.
    def __init__(self, time_limit):
        self.time_limit = time_limit
        self.scratch = tempfile.TemporaryDirectory()

    def write(self, name, text):
        with open(os.path.join(self.scratch.name, name), "w", encoding="utf-8") as file:
            file.write(text)

    # Each editor's file has their name. An edit is a start, an end and a text.
    def write_edits(self, edits_by_editor):
        for editor, edits in edits_by_editor.items():
            suggestions = [{"start": start, "end": end, "text": text} for start, end, text in edits]
            self.write(editor, json.dumps({"editor": editor, "suggestions": suggestions}))

    # Merges these editors' files into the file `base`.
    def run(self, editors, *options):
        command = [os.environ["PROGRAM"], *options, "base", *editors]
        return subprocess.run(command, cwd=self.scratch.name, capture_output=True,
                              encoding="utf-8", timeout=self.time_limit)
