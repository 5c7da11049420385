.short { color: #ff9db0; }
.errand { --token: 1.35rem; }
