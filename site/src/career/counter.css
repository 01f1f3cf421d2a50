/* A year lines up with the inner edge of a thumb, which is 16px wide. */
.scale { display: flex; justify-content: space-between; margin: -0.4rem 16px 0; font-size: 0.75rem }
.scale span { display: flex; justify-content: center; width: 0; white-space: nowrap }
