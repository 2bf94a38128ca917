stet 55

// These programs are outside the package, which this file says by being here. The scripts in test/
// copy each into a new project that has added it.
