# screenstack

Finds the heaviest back stack that an app's navigation can build, or a loop that grows it forever.
