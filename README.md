# Reload or Restart

Decides whether an edit can be loaded into a running Python service.

    reload-or-restart RUNNING PROPOSED --main app.py
