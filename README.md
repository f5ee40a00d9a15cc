# Field Code Breakline Service

An HTTP service that joins surveyors' coded points into breaklines, and draws contours that
respect them.
